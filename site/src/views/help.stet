import widgets/dialog
import widgets/shortcuts
import ../commands
import ../prompts
import ../rules/standings { Standing }
import ../wording
import ./badges { StandingBadge }

pub view Help() {
  <dialog.Dialog class="help" aria-label="How it works" on.close={prompts.close()}>
    <h2 tabindex="-1" autofocus>"How it works"</h2>
    <p>
      "A card's lane says how far its furthest argument has got. Its badge says what it has earned: "
      "an argument is as strong as its weakest link, and a lemma is as strong as its best argument."
    </p>
    <dl class="legend">
      for standing in Standing.all.reversed() {
        <dt><StandingBadge standing={standing}/></dt>
        <dd>{wording.meaning(standing)}</dd>
      }
    </dl>
    <h3 class="eyebrow">"Keys"</h3>
    <shortcuts.Sheet commands={commands.keyed}/>
    <p class="muted">"To move a card by keys, press Space on its handle, and then the arrows."</p>
    <footer><button on.click={prompts.close()}>"Done"</button></footer>
  </dialog.Dialog>
}
