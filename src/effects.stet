// Just what each step does to the sheet. Every `match` that compares two sheets ends by saying that
// all which the step doesn't name is as it was.
part of sheet

// The sheet before each of an edit's steps, and then after the last.
spec data History { sheets: List<Sheet> }

// This is what comes of taking the steps in order, and of nothing else.
pub spec fn Sheet.took_steps(self, before: Sheet, steps: [Step]) -> Bool {
  any history: History { history.joins(before, steps, self) }
}

spec fn History.joins(self, before: Sheet, steps: [Step], after: Sheet) -> Bool {
  @sheets.size == steps.size + 1
    and identical(@sheets[0], before)
    and identical(@sheets[steps.size], after)
    and every i in 0..steps.size { @sheets[i + 1].took_step(@sheets[i], steps[i]) }
}

pub spec fn changes_pairs(step: Step) -> Bool { step is :pair(_, _, _) | :unpair(_, _) }

pub spec fn Sheet.has_pairs_of(self, before: Sheet) -> Bool {
  every key: (TokenId, TokenId) { @pairs.row(key) == before.pairs.row(key) }
}

// A valid sheet stays valid, and changes as the step says.
spec fn Sheet.took_step(self, before: Sheet, step: Step) -> Bool {
  if before.is_valid() { @is_valid() and @follows(before, step) } else { true }
}

spec fn Sheet.follows(self, before: Sheet, step: Step) -> Bool {
  before.has_subjects_of(step)
    and @names_follow(before, step)
    and @tokens_follow(before, step)
    and @definitions_follow(before, step)
    and @themes_follow(before, step)
    and @pairs_follow(before, step)
}

// What the step acts on is there, so one with a mistyped name can't be confirmed and do nothing.
spec fn Sheet.has_subjects_of(self, step: Step) -> Bool {
  match step {
    :add_token(_, _, _) => true
    :set(theme_name, name, _) | :inherit(theme_name, name) =>
      @themes.has(theme_name) and @ids.row(name) is not none
    :rename(name, _) | :forget(name) | :remove_token(name) => @ids.row(name) is not none
    :add_theme(_, parents) => every parent in parents { @themes.has(parent) }
    :set_parents(theme_name, parents) => @themes.has(theme_name)
      and every parent in parents { @themes.has(parent) }
    :remove_theme(theme_name) => @themes.has(theme_name)
    :pair(text, background, _) | :unpair(text, background) =>
      @ids.row(text) is not none and @ids.row(background) is not none
  }
}

// Which token each name leads to.
spec fn Sheet.names_follow(self, before: Sheet, step: Step) -> Bool {
  every name: Name {
    (was, now) = (before.ids.row(name), @ids.row(name))
    match step {
      :add_token(_, added, _) if name == added =>
        was is none and now is some(id) and before.tokens.row(id) is none
      :rename(given, new_name) if name == new_name =>
        now is not none and now == before.ids.row(given) and (was is none or was == now)
      :forget(former) if name == former => now is none
      :remove_token(given) if was == before.ids.row(given) => now is none
      else => now == was
    }
  }
}

// Which tokens there are, and each one's current name and kind.
spec fn Sheet.tokens_follow(self, before: Sheet, step: Step) -> Bool {
  every id: TokenId {
    (was, now) = (before.tokens.row(id), @tokens.row(id))
    match step {
      :add_token(kind, name, _) if @ids.row(name) == id => now?.name == name and now?.kind == kind
      :rename(given, new_name) if before.ids.row(given) == id =>
        now?.name == new_name and now?.kind == was?.kind
      :remove_token(given) if before.ids.row(given) == id => now is none
      else => now?.name == was?.name and now?.kind == was?.kind
    }
  }
}

spec fn Sheet.own_definition(self, theme_name: Name, id: TokenId) -> Definition? {
  token = @tokens.row(id) else return none
  token.own_definition(theme_name)
}

// What each theme itself says of each token.
spec fn Sheet.definitions_follow(self, before: Sheet, step: Step) -> Bool {
  every id: TokenId {
    every theme_name: Name {
      now = @own_definition(theme_name, id)
      match step {
        :add_token(_, name, given) if theme_name == theme.base and @ids.row(name) == id =>
          now is some(definition) and is_bound(given, definition, @ids)
        :set(target, name, given) if theme_name == target and before.ids.row(name) == id =>
          now is some(definition) and is_bound(given, definition, before.ids)
        :inherit(target, name) if theme_name == target and before.ids.row(name) == id => now is none
        :remove_token(name) if before.ids.row(name) == id => now is none
        :remove_theme(target) if theme_name == target => now is none
        else => now == before.own_definition(theme_name, id)
      }
    }
  }
}

// The definition is the given expression, with each name replaced by the token that it leads to.
spec fn is_bound(
  given: Expression<Name>,
  definition: Definition,
  ids: store.Table<Name, TokenId>,
) -> Bool {
  match given {
    :literal(value) => definition is :literal(same) and same == value
    :reference(name) => definition is :reference(id) and ids.row(name) == id
    :blend(from, to, share) => definition is :blend(first, second, same)
      and is_bound(from, first, ids)
      and is_bound(to, second, ids)
      and same == share
    :scale(size, factor) =>
      definition is :scale(operand, same) and is_bound(size, operand, ids) and same == factor
  }
}

// Which themes there are, and what each inherits from.
spec fn Sheet.themes_follow(self, before: Sheet, step: Step) -> Bool {
  every name: Name {
    (was, now) = (before.themes.get(name), @themes.get(name))
    match step {
      :add_theme(added, parents) if name == added => was is none and now?.names == parents
      :set_parents(target, parents) if name == target => now?.names == parents
      :remove_theme(removed) if name == removed => now is none
      else => now == was
    }
  }
}

// Which pairs are declared, and the ratio that each needs.
spec fn Sheet.pairs_follow(self, before: Sheet, step: Step) -> Bool {
  every key: (TokenId, TokenId) {
    match step {
      :pair(text, background, minimum) if before.is_key_of(key, text, background) =>
        @pairs.row(key)?.minimum == minimum
      :unpair(text, background) if before.is_key_of(key, text, background) =>
        @pairs.row(key) is none
      else => @pairs.row(key) == before.pairs.row(key)
    }
  }
}

spec fn Sheet.is_key_of(self, key: (TokenId, TokenId), text: Name, background: Name) -> Bool {
  @ids.row(text) == key.0 and @ids.row(background) == key.1
}
