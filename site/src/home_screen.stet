// Sends each person to the screen where their work is.
import router
import ../../src/account
import ./layout { Shell }

view HomeScreen() at "/" in Shell {
  live me = await Server.account.me()

  task go_on { router.replace("/orders") }
}
