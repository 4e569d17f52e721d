// What the forms for a lemma and for an argument have in common.
