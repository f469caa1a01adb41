// The state of the interface, and what the user can do to it. There are no ports here.
import ./trek { Trek }

pub data App { trek: Trek }

pub fn App.new() -> App { App { trek: Trek.new() } }
