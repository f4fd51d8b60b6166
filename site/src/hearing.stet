// How the floor's scans reach the console's ledger and its log.
import ./deck { Deck }
import ./journal { Journal }
import ./ledger { Ledger }
import ./scan { Scan, latest_scan }

pub fn hear(scans: [Scan], edit ledger: Ledger, edit journal: Journal) {
  claim has_heard(ledger, old ledger, scans)
  claim if scans.size == 1 { identical(ledger, (old ledger).with_scan(scans[0])) }

  for done, scan in scans {
    invariant has_heard(ledger, old ledger, scans[..done])
    invariant if done == 0 { identical(ledger, old ledger) }

    journal.see_scan(scan, ledger.entries.get(scan.card))
    ledger.record(scan)
  }
}

// Whether the ledger has taken in each card's latest scan, and has no card or mark besides.
spec fn has_heard(now: Ledger, was: Ledger, scans: [Scan]) -> Bool {
  now.entries.size >= was.entries.size
    and every scan in scans { scan.card < now.entries.size }
    and every id, entry in now.entries {
      is_known = id < was.entries.size
      entry.is_retiring == (is_known and was.entries[id].is_retiring)
        and match latest_scan(scans, id) {
          some(scan) => entry.last == scan
          none => is_known and entry.last == was.entries[id].last
        }
    }
}

// Whether the ledger has each card, with its mark and a scan that fits it.
pub spec fn is_in_step(ledger: Ledger, deck: Deck) -> Bool {
  ledger.entries.size == deck.cards.size and every id, card in deck.cards {
    card.fits(ledger.entries[id].last) and ledger.entries[id].is_retiring == card.is_retiring
  }
}
