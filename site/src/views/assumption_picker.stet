// Picks the lemmas that an argument assumes. A name that isn't on the board can be picked too.
import unicode
import widgets/combobox { MultiSelect, Option }
import ../desk
import ../rules/clashes { Seen }
import ../rules/drafts { Draft }
import ../rules/lemmas { Id }
import ../search
import ../wording

// An option's value is a lemma's number, or else this and a new lemma's name.
const new_prefix = "new:"

pub view AssumptionPicker(edit draft: Draft, edit query: Text, edit seen: Seen) {
  live chosen =
    @draft.argument.assumes.map(existing) + @draft.new_assumptions.map(title => invented(title))

  fn choose(options: [Option]) {
    picked = options.filter_map(option => option.value.to_int())
    for id in picked {
      if not @draft.argument.assumes.has(id) { @seen[id] = desk.survey.board.get(id) else continue }
    }

    @draft.argument.assumes = picked
    @draft.new_assumptions =
      options.filter_map(option => Text(try option.value.strip_prefix(new_prefix)))
  }

  <div class="stack" style.gap="0.375rem">
    <label for="assumes">"Assumes"</label>
    <MultiSelect
      id="assumes"
      placeholder="Find a lemma, or name a new one"
      chosen={@chosen}
      options={offers(@draft.lemma, @query.trim())}
      on.search={@query = value}
      on.change={choose(value)}
    />
    <small class={if @query.is_blank() { "muted" } else { "warning" }}>
      "Pick each one from the list before you save."
    </small>
  </div>
}

fn existing(id: Id) -> Option {
  title = desk.survey.board.get(id)?.title else "(deleted)"
  Option { value: "{id}", label: wording.full_name(id, title) }
}

fn invented(title: Str) -> Option {
  Option { value: "{new_prefix}{title}", label: "New lemma: {title}" }
}

fn offers(owner: Id, query: Str) -> List<Option> {
  wanted = unicode.lower(query)
  is_taken = desk.survey.board.lemmas.any(lemma => unicode.lower(lemma.title) == wanted)
  var found = search.others_matching(desk.survey.board, owner, query).map(existing)
  if not query.is_empty() and not is_taken { found.push(invented(query)) }
  found
}
