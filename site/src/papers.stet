// The three values that the browser keeps.
import json { Json }
import ./ledger { Ledger }
import ./notebook { Notebook }

pub data Papers { notebook: Notebook, ledger: Ledger, forgettings: Forgettings }

// How many times each garden has been forgotten, by its slug. A blank diary doesn't tell another
// tab that. It's saved apart, or a tab that runs an older page would drop it.
pub data Forgettings { times: Map<Text, Int> = Map() }

pub Forgettings is Json

pub fn Forgettings.of(self, slug: Str) -> Int { @times.get(slug) else 0 }
