import uploads
import widgets/dialog
import widgets/shortcuts
import ../board_files
import ../commands
import ../prompts
import ./argument_form { ArgumentForm }
import ./duplicate_form { DuplicateForm }
import ./help { Help }
import ./lemma_form { LemmaForm }
import ./review { Review }
import ./which_argument { WhichArgument }

pub view Dialogs() {
  prompt = prompts.current else return

  match prompt {
    :new_lemma => <LemmaForm key="new" original={none}/>
    :edit_lemma(lemma) => <LemmaForm key={lemma.id} original={lemma}/>
    :duplicate(lemma) => <DuplicateForm key={lemma.id} duplicate={lemma}/>
    :argument(draft) => <ArgumentForm key={draft.lemma} start={draft}/>
    :which_argument(blank) => <WhichArgument blank={blank}/>
    :open_file => <ChooseFile heading="Open a board" on.choose={board_files.open_file(value)}/>
    :merge_file => <ChooseFile heading="Merge a board" on.choose={board_files.merge_file(value)}/>
    :review(mine, theirs) => <Review start={mine} theirs={theirs}/>
    :search => <shortcuts.Palette
      commands={commands.searchable}
      on.run={commands.run(value)}
      on.close={prompts.close()}
    />
    :help => <Help/>
  }
}

view ChooseFile(heading: Str, on.choose: File) {
  fn receive(files: [File]) {
    on.choose(files.first() else return)
    prompts.close()
  }

  <dialog.Dialog aria-label={heading} on.close={prompts.close()}>
    <h2>{heading}</h2>
    <uploads.DropZone class="empty" on.files={receive(value)}>
      <p>"Drop a board that was downloaded from this page."</p>
      <uploads.FileButton accept=".json" multiple={false} on.files={receive(value)}>
        "Choose a file"
      </uploads.FileButton>
    </uploads.DropZone>
    <footer><button on.click={prompts.close()}>"Cancel"</button></footer>
  </dialog.Dialog>
}
