// A negotiation as it was saved when only one offer could be out. Its claims are a copy of those
// that it had then, and show that the upgrade keeps today's.
part of negotiation

type NegotiationV1 {
  playbook: Playbook,
  allowance: Points,
  standing: List<Size>,
  stances: List<Stance>,
  offer: Offer? = none,
  rejected: List<Offer> = [],
  is_abandoned: Bool = false,
}
  claim @playbook.is_package(@standing) and @stances.size == @standing.size
  claim @playbook.fits(@standing, @allowance)

  claim if @offer is some(offer) {
    @is_well_formed(offer)
      and fits_with(@playbook, @standing, offer.concession(), @allowance)
      and not @rejected.has(offer)
      and @is_small_step(offer.concession())
  }

  claim every topic in 0..@stances.size {
    if @stances[topic] is :asks(rung) { @standing[topic] < rung }
  }

  claim every offer in @rejected {
    if offer is :counter(term) {
      term.topic < @standing.size
        and term.topic < @stances.size
        and (@stances[term.topic] is :agreed or term.rung <= @standing[term.topic])
    }
  }

  claim every offer in @rejected {
    if offer is :trade(_, get) {
      get.topic < @standing.size
        and get.topic < @stances.size
        and (@stances[get.topic] is :agreed or get.rung <= @standing[get.topic])
    }
  }

  // There were no marks then.
  claim every topic in @playbook.topics {
    every position in topic.ladder { not position.trade_only }
  }

pub NegotiationV1 is store.Row

fn NegotiationV1.upgraded(take self) -> Negotiation {
  NegotiationV1 { playbook, allowance, standing, stances, offer, rejected, is_abandoned } =
    take self
  offers: List<Offer> = if offer is some(out) { [out] } else { [] }
  Negotiation { playbook, allowance, standing, stances, offers, rejected, is_abandoned }
}

spec fn NegotiationV1.can_offer(self, term: Term) -> Bool {
  term.topic < @playbook.topics.size
    and term.topic < @standing.size
    and term.topic < @stances.size
    and @stances[term.topic] is not :agreed
    and @standing[term.topic] <= term.rung < @playbook.topics[term.topic].ladder.size
}

spec fn NegotiationV1.is_well_formed(self, offer: Offer) -> Bool {
  match offer {
    :counter(term) => @can_offer(term)
    :trade(give, get) => @can_offer(give)
      and give.rung > @standing[give.topic]
      and @can_offer(get)
      and get.topic != give.topic
      and get.rung == @standing[get.topic]
  }
}

spec fn NegotiationV1.is_verbatim_copy(self, topic: Int, rung: Int) -> Bool {
  @playbook.topics.get(topic) is some(written)
    and 0 <= rung < written.ladder.size
    and any earlier in 0..rung {
      written.ladder[earlier].wording == written.ladder[rung].wording
    }
}

spec fn NegotiationV1.is_small_step(self, term: Term) -> Bool {
  term.topic < @standing.size
    and term.topic < @stances.size
    and (if @stances[term.topic] is :asks(asked) { term.rung <= asked })
    and every rung in @standing[term.topic] + 1..term.rung { @is_verbatim_copy(term.topic, rung) }
}

fn fits_with(playbook: Playbook, package: [Size], term: Term, allowance: Int) -> Bool {
  playbook.is_package(package)
    and term.topic < package.size
    and playbook.fits(with_term(package, term), allowance)
}
