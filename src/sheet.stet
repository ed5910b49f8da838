// What the editors have written. A step here checks only its own names, the quotas, and that no
// theme descends from itself. Whether the sheet resolves is for state.stet to check, once the edit
// is complete.
part effects, validity

import server/store
import ./contrast
import ./expression { Definition, Expression, TokenId }
import ./name { Name }
import ./protocol { ParentNames, Step }
import ./refusal { Refusal }
import ./theme { Hierarchy, Parents }
import ./token { Pair, Token }
import ./value { Kind }

// These quotas bound the time that an edit takes, since it resolves every token in every theme.
const max_tokens = 5_000
const max_themes = 100
const max_overrides = 20_000
const max_pairs = 5_000

const max_former_names = 16  // For each token.

pub type Sheet {
  pub readonly tokens: store.Table<TokenId, Token> = store.Table(),
  pub readonly ids: store.Table<Name, TokenId> = store.Table(),  // Former names too.
  pub readonly pairs: store.Table<(TokenId, TokenId), Pair> = store.Table(),
  next_id: TokenId = 0,

  // In the order that they were added.
  pub readonly themes: Hierarchy = Map.of_pairs([(theme.base, Parents { names: [] })]),
}

pub Sheet is store.Tables

pub fn Sheet.new() -> Sheet { Sheet {} }

pub fn Sheet.apply(edit self, steps: [Step]) {
  claim if succeeds { @took_steps(old self, steps) }
  claim if succeeds and (old self).is_valid() { @is_valid() }
  claim if succeeds and (old self).is_valid() and not steps.any(changes_pairs) {
    @has_pairs_of(old self)
  }

  claim if succeeds and steps.all(step => step is :rename(_, _)) { @only_renames(old self) }

  spec var history = History { sheets: [self] }
  for done, step in steps {
    invariant history.joins(old self, steps[..done], self)

    @take_step(step)
    spec history = History { sheets: history.sheets + [self] }
  }
}

fn Sheet.take_step(edit self, step: Step) {
  claim if succeeds { @took_step(old self, step) }
  claim if succeeds and step is :rename(_, _) { @only_renames(old self) }

  match step {
    :add_token(kind, name, expression) => @add_token(kind, name, expression)
    :set(theme_name, name, expression) => @set(theme_name, name, expression)
    :inherit(theme_name, name) => @inherit(theme_name, name)
    :rename(name, new_name) => @rename(name, new_name)
    :forget(name) => @forget(name)
    :remove_token(name) => @remove_token(name)
    :add_theme(name, parents) => @add_theme(name, parents)
    :set_parents(name, parents) => @set_parents(name, parents)
    :remove_theme(name) => @remove_theme(name)
    :pair(text, background, minimum) => @pair(text, background, minimum)
    :unpair(text, background) => @unpair(text, background)
  }
}

// ## Tokens

pub fn Sheet.id_of(self, name: Name) -> TokenId {
  @ids.get(name) else fail Refusal(:missing, "no value is called {name}")
}

pub fn Sheet.name_of(self, id: TokenId) -> Name {
  @tokens.read(id, token => token.name) else panic("a saved id has a token")
}

fn Sheet.token(self, id: TokenId) -> Token { @tokens.get(id) else panic("a saved id has a token") }

fn Sheet.bind(self, given: Expression<Name>) -> Definition {
  claim if succeeds { is_bound(given, result, @ids) }

  match given {
    :literal(value) => :literal(value)
    :reference(name) => :reference(@id_of(name))
    :blend(from, to, share) => :blend(@bind(from), @bind(to), share)
    :scale(size, factor) => :scale(@bind(size), factor)
  }
}

fn Sheet.edit_token(edit self, id: TokenId, change: fn(edit Token) fails Refusal) {
  if not @tokens.update(id, change) { panic("a saved id has a token") }
}

fn Sheet.add_token(edit self, kind: Kind, name: Name, given: Expression<Name>) {
  claim if succeeds { @took_step(old self, :add_token(kind, name, given)) }

  if @ids.has(name) { fail Refusal(:exists, "{name} is taken") }
  if @tokens.size() >= max_tokens { fail Refusal(:full, "there can be {max_tokens} values") }

  // The name comes first, so that a token that refers to itself is refused as a cycle.
  id = @next_id
  @next_id += 1
  @ids.insert(name, id)
  @tokens.insert(id, Token { name, kind, base: @bind(given) })
}

fn Sheet.set(edit self, theme_name: Name, name: Name, given: Expression<Name>) {
  claim if succeeds { @took_step(old self, :set(theme_name, name, given)) }

  @check_theme(theme_name)
  (id, definition) = (@id_of(name), @bind(given))
  @edit_token(id, token => token.define(theme_name, definition))
}

fn Sheet.inherit(edit self, theme_name: Name, name: Name) {
  claim if succeeds { @took_step(old self, :inherit(theme_name, name)) }

  @check_theme(theme_name)
  @edit_token(@id_of(name), token => {
    if token.overrides.swap_remove(theme_name) is none {
      fail Refusal(:missing, "{theme_name} doesn't override {name}")
    }
  })
}

// An id is never used again, so a definition that still refers to this token won't resolve.
fn Sheet.remove_token(edit self, name: Name) {
  claim if succeeds { @took_step(old self, :remove_token(name)) }

  id = @id_of(name)
  if @pairs.all().values().any(pair => pair.text == id or pair.background == id) {
    fail Refusal(:used, "{name} is in a pair")
  }

  token = @token(id)
  names = [token.name] + token.former_names
  for done, each_name in names {
    invariant every other: Name {
      @ids.row(other) == if names[..done].has(other) { none } else { (old @ids).row(other) }
    }

    @ids.remove(each_name)
  }

  @tokens.remove(id)
}

pub fn Sheet.override_count(self) -> Int {
  @tokens.all().map(row => row.value().overrides.size).sum()
}

pub fn Sheet.check_override_quota(self) {
  if @override_count() > max_overrides {
    fail Refusal(:full, "there can be {max_overrides} overrides")
  }
}

// ## Renaming

// Every name still leads to the same token, and the themes and all definitions are as they were.
pub spec fn Sheet.only_renames(self, before: Sheet) -> Bool {
  identical(@themes, before.themes)
    and (every name: Name {
      if before.ids.row(name) is some(id) { @ids.row(name) == id }
    })
    and every id: TokenId {
      match (before.tokens.row(id), @tokens.row(id)) {
        (some(was), some(now)) =>
          identical(now.base, was.base) and identical(now.overrides, was.overrides)
        (none, none) => true
        else => false
      }
    }
}

// Definitions and pairs refer to a token by its id, so none of them has to change.
fn Sheet.rename(edit self, name: Name, new_name: Name) {
  claim if succeeds { @took_step(old self, :rename(name, new_name)) }
  claim if succeeds {
    @only_renames(old self) and @ids.row(new_name) == (old @ids).row(name)
  }

  id = @id_of(name)
  if @ids.get(new_name) is some(owner) and owner != id {
    fail Refusal(:exists, "{new_name} is taken")
  }

  @edit_token(id, token => {
    token.former_names.push(replace(edit token.name, new_name))
    token.former_names.retain(former => former != new_name)
    if token.former_names.size > max_former_names {
      fail Refusal(:full, "a value can have {max_former_names} former names")
    }
  })

  @ids.put(new_name, id)
}

fn Sheet.forget(edit self, name: Name) {
  claim if succeeds { @took_step(old self, :forget(name)) }

  @edit_token(@id_of(name), token => {
    if token.name == name { fail Refusal(:used, "{name} isn't a former name") }
    token.former_names.retain(former => former != name)
  })

  @ids.remove(name)
}

// ## Themes

pub fn no_such_theme(name: Name) -> Refusal { Refusal(:missing, "no theme is called {name}") }

fn Sheet.check_theme(self, name: Name) {
  if not @themes.has(name) { fail no_such_theme(name) }
}

fn Sheet.add_theme(edit self, name: Name, parents: ParentNames) {
  claim if succeeds { @took_step(old self, :add_theme(name, parents)) }

  if @themes.has(name) { fail Refusal(:exists, "{name} is taken") }
  if @themes.size >= max_themes { fail Refusal(:full, "there can be {max_themes} themes") }
  for parent in parents { @check_theme(parent) }
  @themes[name] = Parents { names: parents }
  prove if (old self).is_valid() { theme.is_acyclic(@themes) } by {
    theme.stays_acyclic(old @themes, @themes)
  }
}

fn Sheet.set_parents(edit self, name: Name, parents: ParentNames) {
  claim if succeeds { @took_step(old self, :set_parents(name, parents)) }
  claim @themes.keys() == (old @themes).keys()  // It keeps its place.

  @check_theme(name)
  for parent in parents { @check_theme(parent) }
  @themes[name] = Parents { names: parents }
  if theme.is_circular(@themes) { fail Refusal(:cycle, "{name}: it would descend from itself") }
}

fn Sheet.remove_theme(edit self, name: Name) {
  claim if succeeds { @took_step(old self, :remove_theme(name)) }

  @check_theme(name)
  if name == theme.base { fail Refusal(:used, "{name} defines every value") }
  if @themes.any((_, parents) => parents.names.has(name)) {
    fail Refusal(:used, "another theme inherits from {name}")
  }

  @themes.retain((other, _) => other != name)
  prove if (old self).is_valid() { theme.is_acyclic(@themes) } by {
    theme.stays_acyclic(old @themes, @themes)
  }

  ids = @tokens.all().keys()
  for done, id in ids {
    invariant every other: TokenId {
      match ((old @tokens).row(other), @tokens.row(other)) {
        (some(was), some(now)) => now.differs_only_in_theme(was, name)
        (none, none) => true
        else => false
      }
    }

    invariant every i in 0..done { @tokens.row(ids[i])?.overrides.has(name) != true }

    if @tokens.read(id, token => token.overrides.has(name)) == true {
      @edit_token(id, token => { token.overrides.swap_remove(name) })
    }
  }
}

// ## Pairs

fn Sheet.color_id(self, name: Name) -> TokenId {
  id = @id_of(name)
  if @tokens.read(id, token => token.kind) != :color { fail Refusal(:kind, "{name} isn't a color") }
  id
}

fn Sheet.pair(edit self, text_name: Name, background_name: Name, minimum: contrast.Minimum) {
  claim if succeeds {
    @took_step(old self, :pair(text_name, background_name, minimum))
  }

  (text, background) = (@color_id(text_name), @color_id(background_name))
  @pairs.put((text, background), Pair { text, background, minimum })
  if @pairs.size() > max_pairs { fail Refusal(:full, "there can be {max_pairs} pairs") }
}

fn Sheet.unpair(edit self, text: Name, background: Name) {
  claim if succeeds { @took_step(old self, :unpair(text, background)) }

  key = (@id_of(text), @id_of(background))
  if not @pairs.has(key) {
    fail Refusal(:missing, "{text} on {background} isn't a pair")
  }

  @pairs.remove(key)
}
