// What's true of every sheet that the server has saved. The steps rely on it, and keep it true.
part of sheet

pub spec fn Sheet.is_valid(self) -> Bool {
  @names_match()
    and @ids_are_spent()
    and @pairs_are_colors()
    and theme.is_rooted(@themes)
    and theme.is_acyclic(@themes)
    and @overrides_have_themes()
}

// A name leads to a token just if it's that token's name or one of its former names. So no two
// tokens share a name, and removing one can't free another's.
pub spec fn Sheet.names_match(self) -> Bool {
  (every name: Name {
    if @ids.row(name) is some(id) { @tokens.row(id) is some(token) and token.is_called(name) }
  })
    and every id: TokenId {
      every name: Name {
        if @tokens.row(id) is some(token) and token.is_called(name) { @ids.row(name) == id }
      }
    }
}

// The next token won't replace one that's here.
spec fn Sheet.ids_are_spent(self) -> Bool {
  every id: TokenId {
    if @tokens.row(id) is not none { id < @next_id }
  }
}

// Each pair is kept under its own two colors, which is where UNPAIR looks for it.
spec fn Sheet.pairs_are_colors(self) -> Bool {
  every key: (TokenId, TokenId) {
    if @pairs.row(key) is some(pair) {
      key == (pair.text, pair.background)
        and @tokens.row(pair.text)?.kind == :color
        and @tokens.row(pair.background)?.kind == :color
    }
  }
}

// No override is for base, or is left over for a new theme with the same name to pick up.
spec fn Sheet.overrides_have_themes(self) -> Bool {
  every id: TokenId {
    every name: Name {
      if @tokens.row(id) is some(token) and token.overrides.has(name) {
        name != theme.base and @themes.has(name)
      }
    }
  }
}
