// The kinds of bath that a table can list.
import json { Json }

pub table Bath | title: Str    | liquid: Str {
  presoak      | "Presoak"     | "presoak"
  develop      | "Develop"     | "developer"
  stop         | "Stop"        | "stop bath"
  bleach       | "Bleach"      | "bleach"
  fix          | "Fix"         | "fixer"
  wash_aid     | "Wash aid"    | "wash aid"
  wash         | "Wash"        | "wash water"
  final_rinse  | "Final rinse" | "final rinse"
}

pub Bath is Json

// The baths that can be kept in a bottle and used again.
pub const chemicals: List<Bath> = [:develop, :stop, :bleach, :fix, :wash_aid, :final_rinse]

pub fn Bath.is_water(self) -> Bool { self is :presoak | :wash }
