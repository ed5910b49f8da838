// A token is one named color or size, with its definitions in all of the themes.
import ./contrast
import ./expression { Definition, TokenId }
import ./name { Name }
import ./theme { Theme }
import ./value { Kind }

pub data Token {
  name: Name,
  former_names: List<Name> = [],  // These still work, so that a rename breaks no preview.
  kind: Kind,
  base: Definition,
  overrides: Map<Name, Definition> = Map(),  // By the name of a theme other than base.
}

// Two colors that are used together, and so have to contrast in every theme.
pub data Pair { text: TokenId, background: TokenId, minimum: contrast.Minimum }

pub spec fn Token.is_called(self, name: Name) -> Bool { @name == name or @former_names.has(name) }

// What the theme itself says, leaving aside what it inherits.
pub spec fn Token.own_definition(self, theme_name: Name) -> Definition? {
  if theme_name == theme.base { @base } else { @overrides.get(theme_name) }
}

// The two are the same, apart from any override for this theme.
pub spec fn Token.differs_only_in_theme(self, other: Token, theme_name: Name) -> Bool {
  identical(self, Token { ..other, overrides: @overrides }) and every name: Name {
    name == theme_name or @overrides.get(name) == other.overrides.get(name)
  }
}

// Returns the theme whose definition applies: the first in the order that has one.
pub fn Token.source_in(self, viewed: Theme) -> read Name {
  viewed.order.first_where(name => @overrides.has(name)) else theme.base
}

pub fn Token.definition_in(self, viewed: Theme) -> read Definition {
  @overrides.get(@source_in(viewed)) else @base
}

pub fn Token.define(edit self, theme_name: Name, take definition: Definition) {
  if theme_name == theme.base { @base = definition } else { @overrides[theme_name] = definition }
}
