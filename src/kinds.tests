test "any kind may have any term, and one left out is by_fault" {
  given = each(Kind.all)
  term = each(Term.all)
  terms = json.decode_strict<ClaimTerms>("\{\"{given}\": \"{term}\"}")
  for kind in Kind.all {
    expect terms.for_kind(kind) == if kind == given { term } else { :by_fault }
  }
}
