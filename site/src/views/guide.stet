// What a student should know, and some experiments to try.
import widgets/dialog { Dialog }
import widgets/shortcuts
import ../commands
import ./format { TeamName }

pub view Guide(on.close) {
  <Dialog class="guide" aria-label="How a stagger makes a ring" on.close={on.close()}>
    <h2 tabindex="-1" autofocus>"How a stagger makes a ring"</h2>
    <p>
      "A microbe is too small to feel which side of it is warmer. It can only swim straight, or "
      "tumble and set off at random. But it remembers the last moment, and while things are "
      "getting better it tumbles less often. So its lucky runs are long, and its unlucky ones short."
    </p>
    <p>
      "A comfortable swimmer settles into a mat, where it feeds and divides. Its crumbs of food are "
      "shared between the two daughters, and none is lost."
    </p>
    <h3>"Does memory matter? Hold a race"</h3>
    <p>
      "Rings grow even with Memory off, since spores land everywhere and breed where they're "
      "comfortable. For a fair trial, choose Race and tap the water. Two teams of 100 spores set off "
      "from that spot, alike in all but one thing: "
      <TeamName team={:with_memory}/>
      " can tell when things are getting better, and "
      <TeamName team={:without_memory}/>
      " can't, whatever the Memory switch says."
    </p>
    <p>
      "A racer is Out until it first reaches water that suits it, when it's Home, or until its food "
      "runs out, when it's Starved. The race ends when nobody is Out, or after 60 seconds."
    </p>
    <h3>"Things to try"</h3>
    <ul>
      <li>"Race Lemon from behind the cold trickle. Why is memory no help there?"</li>
      <li>"Follow a cell. Are its gold runs longer than its blue ones?"</li>
      <li>"Follow a cell, and press Divide. Do the twins take the same path?"</li>
      <li>"Turn off Memory, and watch the share of swimmers that are comfortable."</li>
      <li>"Open a second vent. Which rings join first?"</li>
      <li>"Look for Frost cells stuck along the shore. Why can't they find the trickle?"</li>
    </ul>
    <h3>"Controls"</h3>
    <p>"Scroll or pinch to zoom. To pan, drag with two fingers or the right button."</p>
    <shortcuts.Sheet commands={commands.all}/>
    <button class="primary" on.click={on.close()}>"Back to the spring"</button>
  </Dialog>
}
