import ../prompts
import ./argument_form { ArgumentForm }
import ./lemma_form { LemmaForm }
import ./which_argument { WhichArgument }

pub view Dialogs() {
  prompt = prompts.current else return

  match prompt {
    :new_lemma => <LemmaForm key="new" original={none}/>
    :edit_lemma(lemma) => <LemmaForm key={lemma.id} original={lemma}/>
    :argument(draft) => <ArgumentForm key={draft.lemma} start={draft}/>
    :which_argument(blank) => <WhichArgument blank={blank}/>
  }
}
