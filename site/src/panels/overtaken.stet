// What a tab shows once the day has gone on in another.
import widgets/dialog { AlertDialog }
import ../commands
import ../desk

pub view Overtaken() {
  if not desk.is_overtaken { return }
  <AlertDialog aria-label="The day has gone on in another tab" on.close={commands.run(:catch_up)}>
    <h2>"The day has gone on in another tab"</h2>
    <p>"This tab has stopped, so that it doesn't save over what you did there."</p>
    <footer>
      <button class="primary" on.click={commands.run(:catch_up)}>"Carry on from there"</button>
    </footer>
  </AlertDialog>
}
