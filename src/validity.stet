// What's true of every sheet that the server has saved. The steps rely on it, and keep it true.
part of sheet

pub spec fn Sheet.is_valid(self) -> Bool {
  @names_match()
    and @ids_are_spent()
    and @pairs_are_colors()
    and @themes_descend()
    and @overrides_have_themes()
}

// A name leads to a token just if it's that token's name or one of its former names. So no two
// tokens share a name, and removing one can't free another's.
pub spec fn Sheet.names_match(self) -> Bool {
  (every name: Name {
    if @ids.row(name) is some(id) { @tokens.row(id) is some(token) and token.is_called(name) }
  })
    and every id: TokenId {
      every name: Name {
        if @tokens.row(id) is some(token) and token.is_called(name) { @ids.row(name) == id }
      }
    }
}

// The next token won't replace one that's here.
spec fn Sheet.ids_are_spent(self) -> Bool {
  every id: TokenId {
    if @tokens.row(id) is not none { id < @next_id }
  }
}

// Each pair is kept under its own two colors, which is where UNPAIR looks for it.
spec fn Sheet.pairs_are_colors(self) -> Bool {
  every key: (TokenId, TokenId) {
    if @pairs.row(key) is some(pair) {
      key == (pair.text, pair.background)
        and @tokens.row(pair.text)?.kind == :color
        and @tokens.row(pair.background)?.kind == :color
    }
  }
}

// Base is there, and each other theme is a child of one that's there too.
spec fn Sheet.themes_descend(self) -> Bool {
  @themes.get(theme.base) == Theme.base() and every name, child in @themes {
    name == theme.base
      or (child.parent() is some(parent_name)
        and @themes.get(parent_name) is some(parent)
        and child.lineage == [name] + parent.lineage)
  }
}

// No override is for base, or is left over for a new theme with the same name to pick up.
spec fn Sheet.overrides_have_themes(self) -> Bool {
  every id: TokenId {
    every name: Name {
      if @tokens.row(id) is some(token) and token.overrides.has(name) {
        name != theme.base and @themes.has(name)
      }
    }
  }
}

// **Inheritance.** Each of the sheet's themes uses its own definition of a token if it has one.
// Otherwise it has a parent in the sheet, and uses the same definition as that does.
pub proof fn themes_inherit(sheet: Sheet, id: TokenId, name: Name) {
  require sheet.is_valid()

  claim if sheet.tokens.row(id) is some(token) and sheet.themes.get(name) is some(child) {
    match token.own_definition(name) {
      some(own) => token.definition_in(child) == own
      none => child.parent() is some(parent_name)
        and sheet.themes.get(parent_name) is some(parent)
        and token.definition_in(child) == token.definition_in(parent)
    }
  }
}
