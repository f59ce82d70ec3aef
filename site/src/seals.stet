// Keeps the seals by which losses.stet knows that a sheet has all its entries.
//
// Storage that's full can't take a note of a loss, but it can still lose a key. So a sheet's seal
// is a key, and breaking it removes that. A second key says that the sheet ever had one.
import storage

const prefix = "close-bore-seals/"

// The keys, as this tab last saw them.
var keys = Storage.keys(:unsent)

live other_tabs = storage.watch(prefix, on.outside_change: look_again())

pub fn look_again() { @keys = Storage.keys(:unsent) }

pub fn is_intact(id: Int) -> Bool { @keys.has(intact_key(id)) }

pub fn was_sealed(id: Int) -> Bool { @keys.has(sealed_key(id)) }

// There may be no room for it, so ask `is_intact` afterward.
pub fn seal(id: Int) {
  if Storage.set(:unsent, intact_key(id), "") { _ = Storage.set(:unsent, sealed_key(id), "") }
  look_again()
}

pub fn break_seal(id: Int) {
  _ = Storage.set(:unsent, intact_key(id), none)
  look_again()
}

pub fn forget(id: Int) {
  _ = Storage.set(:unsent, sealed_key(id), none)
  break_seal(id)
}

fn sealed_key(id: Int) -> Text { "{prefix}{id}/sealed" }

fn intact_key(id: Int) -> Text { "{prefix}{id}/intact" }
