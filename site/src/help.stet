// The help, which tells how to cook and lists the keys.
import widgets/dialog { Dialog }
import widgets/shortcuts
import ./keyboard { commands }
import ./kind { Kind }

pub view Help(on.close) {
  <Dialog aria-label="How to cook" class="help" on.close={on.close()}>
    <h2 tabindex="-1" autofocus>"How to cook"</h2>
    <p>
      "A kernel pops if it gets hot enough before its moisture leaks away. "
      "A low flame dries it out, and a high one scorches what has popped."
    </p>
    <ul class="kinds">
      for kind in Kind.all { <li><b>{kind.label}</b>" {kind.description()}"</li> }
    </ul>
    <ul>
      <li>"Drag the pan to shake or lift it, or over to the bowl to pour."</li>
      <li>"Drag the lid by its middle to move it, or by its edge to turn it."</li>
      <li>"Drag the burner sideways to move it, or up and down to set the flame."</li>
      <li>"Tap a jar before the first pop to change the corn."</li>
      <li>"Tap a spilled piece to flick it."</li>
      <li>"Finish for me hands your batch to the cook, and then it can't be a best bowl."</li>
    </ul>
    <shortcuts.Sheet commands={commands}/>
    <footer><button on.click={on.close()}>"Close"</button></footer>
  </Dialog>
}
