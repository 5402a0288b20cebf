// The editor's state, and what each command does to it. This module knows nothing about the screen.
import ./tableau { Tableau }

pub type App { pub readonly tableau: Tableau }

pub fn App.new(take tableau: Tableau) -> App { App { tableau } }
