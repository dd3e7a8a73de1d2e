// Where the cutter lists a style, or changes one.
import drafts
import editing { Draft }
import router
import widgets/toasts
import ../../share/style { Design, Look }
import ../../src/account
import ../../src/styles
import ./grading
import ./layout { Shell }
import ./style_fields { DesignFields }

const usual_look = Look { silhouette: :a_line, neckline: :sweetheart, shade: :ivory }

view NewStyleScreen() at "/new-style" in Shell {
  live me = await Server.account.me()
  var draft = Draft<Design>.blank().preset((edit new) => {
    new.look.set(usual_look)
    new.chart.set(grading.usual_chart())
  })

  <title>"New style"</title>
  <h1>"New style"</h1>
  if not @me.can_cut {
    <p class="alert">"Only a cutter can list a style."</p>
    return
  }

  <form
    edits={edit @draft}
    key={1}
    on.submit={
      id = await Server.styles.add(form)
      form.reset()
      router.push("/styles/{id}")
    }
  >
    <drafts.Autosave name="style"/>
    <DesignFields design={edit @draft}/>
    <footer>
      <button class="primary">"List this style"</button>
      <button
        type="button"
        on.click={
          form.reset()
          router.push("/styles")
        }
      >
        "Cancel"
      </button>
    </footer>
  </form>
}

view EditStyleScreen(id: Text) at "/styles/{id}/edit" in Shell {
  live me = await Server.account.me()
  live style = await Server.styles.one(id)
  var draft = Draft.of(@style.design)

  <title>"Edit {@style.design.name}"</title>
  <h1>"Edit {@style.design.name}"</h1>
  if not @me.can_cut {
    <p class="alert">"Only a cutter can change a style."</p>
    return
  }

  <form
    edits={edit @draft}
    key={id}
    on.submit={
      await Server.styles.update(id, form)
      toasts.show("The style has been saved.", kind: :success)
      router.push("/styles/{id}")
    }
  >
    <drafts.Autosave name="style"/>
    <DesignFields design={edit @draft}/>
    if @draft.chart.value() != @style.design.chart {
      <p class="alert warning">
        "Uncut gowns follow the new chart. If that changes a confirmed gown's size or alterations, it goes on hold until its bride confirms again, even if you undo the edit."
      </p>
    }
    <footer>
      <button class="primary">"Save"</button>
      <button
        type="button"
        on.click={
          form.reset()
          router.push("/styles/{id}")
        }
      >
        "Cancel"
      </button>
    </footer>
  </form>
}
