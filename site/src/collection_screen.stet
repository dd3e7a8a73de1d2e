// Every style that the workroom makes.
import ../../src/account
import ../../src/styles { ListedStyle }
import ./layout { Shell }
import ./sketch { Sketch }
import ./wording

view CollectionScreen() at "/styles" in Shell {
  live me = await Server.account.me()
  live listed = await Server.styles.list()

  <title>"The collection"</title>
  <header>
    <hgroup>
      <h1>"The collection"</h1>
      <p>"Each gown starts from the nearest size, and is altered to its bride."</p>
    </hgroup>
    if @me.can_cut { <a class="button primary" href="/new-style">"New style"</a> }
  </header>
  if @listed.is_empty() { <p class="empty">"No styles are listed yet."</p> }
  <ul class="gallery">
    for style in @listed { <StyleTile style={style}/> }
  </ul>
}

view StyleTile(style: ListedStyle) {
  live design = style.design

  <li class.retired={style.is_retired}>
    <a href="/styles/{style.id}" aria-label={@design.name}>
      <Sketch look={@design.look}/>
      <h2>{@design.name}</h2>
      <p class="muted">{wording.look(@design.look)}</p>
      if style.is_retired {
        <p><span class="badge">"Retired"</span></p>
      } else {
        <p>"From {wording.money(@design.prices.gown)}"</p>
      }
    </a>
  </li>
}
