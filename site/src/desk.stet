// The board that's open, which the browser keeps between visits.
import storage
import ./example
import ./rules/surveys { Survey }

live saved = storage.slot("board", example.prime_number_theorem(), area: :unsent)

pub live survey = Survey(@saved.value)
