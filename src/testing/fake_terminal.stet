// This module is only here because fake_terminal.fakes needs one beside it.
