// Reworks a couple's past shared spending when their rule or an income changes. This is the
// package's main file. Start with a Ledger, and import the other modules by name.
pub module

import ./ledger

pub type Ledger = ledger.Ledger
