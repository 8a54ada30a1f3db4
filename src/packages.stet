// A package is a whole contract, given as the rung of each topic. This works out the package that
// some offers would make, and whether it fits an allowance.
import ./offers { Offer }
import ./playbook { Playbook, Term, conceding_never_lowers_risk }

pub fn with_term(package: [Size], term: Term) -> List<Size> {
  require term.topic < package.size
  claim result == package.with_item_at(term.topic, term.rung)

  var changed = copy package
  changed[term.topic] = term.rung
  changed
}

// The package, with the concession of each of these offers.
pub fn with_offers(package: [Size], offers: [Offer]) -> List<Size> {
  require every offer in offers { offer.concession().topic < package.size }
  claim result.size == package.size
  claim every topic in 0..package.size {
    result[topic] == package[topic]
      or (result[topic] > package[topic]
        and any offer in offers { offer.concession() == Term { topic, rung: result[topic] } })
  }

  claim every offer in offers { offer.concession().rung <= result[offer.concession().topic] }

  var changed = copy package
  for offer in offers {
    term = offer.concession()
    changed[term.topic] = max(changed[term.topic], term.rung)
  }

  changed
}

pub fn all_fit(playbook: Playbook, package: [Size], offers: [Offer], allowance: Int) -> Bool {
  offers.all(offer => offer.concession().topic < package.size)
    and playbook.fits(with_offers(package, offers), allowance)
}

// Whether `less` concedes nothing that isn't in `package` or in one of the offers.
pub spec fn is_within(less: [Size], package: [Size], offers: [Offer]) -> Bool {
  less.size == package.size and every topic in 0..less.size {
    less[topic] <= package[topic] or any offer in offers {
      offer.concession().topic == topic and less[topic] <= offer.concession().rung
    }
  }
}

// If the offers fit all together, so does any package that concedes less.
pub proof fn less_fits(
  playbook: Playbook,
  package: [Size],
  offers: [Offer],
  less: [Size],
  allowance: Int,
) {
  require all_fit(playbook, package, offers, allowance), is_within(less, package, offers)
  claim playbook.is_package(less) and playbook.exact_risk(less) <= allowance

  conceding_never_lowers_risk(playbook, less, with_offers(package, offers))
}
