// Every style that the workroom makes.
import ../../src/styles
import ./layout { Shell }

view CollectionScreen() at "/" in Shell {
  live listed = await Server.styles.list()

  <title>"The collection"</title>
  <h1>"The collection"</h1>
  if @listed.is_empty() { <p class="empty">"No styles are listed yet."</p> }
  <ul>
    for style in @listed { <li>{style.design.name}</li> }
  </ul>
}
