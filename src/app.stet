// The state of the whole program. This module knows nothing about the terminal.

pub type App {}

pub fn App.new() -> App { App {} }
