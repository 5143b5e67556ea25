// The first screen, which has someone's outings.
import ../../src/outings
import ./layout { Field, Shell }

view HomeScreen() at "/" in Shell {
  live my_outings = await Server.outings.mine()

  <h1>"Your outings"</h1>
  <ul class="list">
    for outing in @my_outings { <li>{outing.name}</li> }
  </ul>
  <form class="card" on.submit={_ = await Server.outings.start(form)}>
    <Field label="Outing name" name="name" required autocomplete="off"/>
    <button class="primary">"Start an outing"</button>
  </form>
}
