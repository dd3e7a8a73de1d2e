// Sends each person to the screen where their work is.
import router
import ../../src/account
import ./layout { Shell }

view HomeScreen() at "/" in Shell {
  live me = await Server.account.me()

  task go_on {
    match @me.role {
      :bride => router.replace("/orders")
      :fitter => router.replace("/fittings")
      :cutter | :admin => router.replace("/cutting")
    }
  }
}
