// A token is one named color or size.
import ./expression { Definition }
import ./name { Name }
import ./value { Kind }

pub data Token { name: Name, kind: Kind, definition: Definition }
