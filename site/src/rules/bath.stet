// The kinds of bath that a table can list.
import json { Json }

pub table Bath | title: Str | liquid: Str {
  develop      | "Develop"  | "developer"
  stop         | "Stop"     | "stop bath"
  fix          | "Fix"      | "fixer"
  wash         | "Wash"     | "wash water"
}

pub Bath is Json

// The baths that can be kept in a bottle and used again.
pub const chemicals: List<Bath> = [:develop, :stop, :fix]
