// What a visitor sees.
import ../../share/style { Look }
import ./sign_in { SignInForm }
import ./sketch { Sketch }

const window: List<Look> = [
  Look { silhouette: :mermaid, neckline: :v_neck, shade: :white },
  Look { silhouette: :ball_gown, neckline: :sweetheart, shade: :ivory },
  Look { silhouette: :a_line, neckline: :off_shoulder, shade: :champagne },
]

pub view Welcome() {
  <main class="welcome">
    <div class="stack">
      <div class="window" aria-hidden="true">
        for i, look in window key i { <Sketch look={look}/> }
      </div>
      <p class="name">"The Workroom"</p>
      <p class="muted">
        "Choose your gown, and we'll measure you for it. You'll see the size we start from, every alteration and the price before a thread is cut."
      </p>
    </div>
    <SignInForm/>
  </main>
}
