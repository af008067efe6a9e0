// The models, and the parts that they share.
import ../../src/models
import ./layout { Shell }

view ModelsScreen() at "/" in Shell {
  live all = await Server.models.list()

  <title>"Models"</title>
  <h1>"Models"</h1>
  if @all.is_empty() { <p class="empty">"No models are listed yet."</p> }
  <ul class="list">
    for model in @all { <li>{model.details.name}</li> }
  </ul>
}
