// Takes random steps on both the server and the model, and expects them to agree.
import json { Json }
import random
import time { Date }
import server/scenarios { Reply, TestClient }
import ./helpers {
  Named, accept, acquire, add_site, admin, ann_id, approve, ask, company, decline, deny, in_list,
  proposal_items, protected, refusal, register, site, skip_days, unprotected, waiting_behind,
  withdraw,
}
import ./model { Ask, Model, Purchase, Verdict }

// An acquisition that waits for a manager, and what it proposed when it was last read.
data Pending { purchase: Purchase, shown: Reply, verdicts: List<Verdict> }

type Play {
  rng: random.Rng,
  resellers: List<TestClient>,
  model: Model = Model {},
  claim_ids: List<Text> = [],  // In the order of the model's deals.
  requests: List<Reply> = [],  // In the order of the model's requests.
  pending: List<Pending> = [],
  settled: List<Reply> = [],
}

// The resellers' accounts have to be Ann's and the ones after it. With extensions, time passes in
// shorter steps, so that fewer requests lapse.
pub fn run(seed: u64, resellers: [TestClient], steps: Int, with_extensions: Bool = false) {
  var play = Play { rng: random.new(seed), resellers }

  // Overlaps need claims that were made while the families were still apart.
  for _ in 0..4 { play.register() }

  for _ in 0..steps {
    match play.rng.below(if with_extensions { 28 } else { 13 }) {
      0..=3 => play.register()
      4..=6 => play.acquire()
      7 | 8 => play.accept()
      9 => play.decline()
      10 => play.withdraw()
      11 => play.add_site()
      12..=15 => play.skip_days(if with_extensions { [1, 14, 30, 30] } else { [1, 14, 44, 45] })
      16..=22 => play.ask()
      else => play.answer()
    }
  }

  play.compare_everything()
}

// Each round, resellers ask just before their claims end. The manager is away until the week after,
// when much else is going on.
pub fn run_with_late_answers(seed: u64, resellers: [TestClient], rounds: Int) {
  var play = Play { rng: random.new(seed), resellers }
  for _ in 0..rounds {
    for _ in 0..3 { play.register() }
    play.skip_to_next_last_day()
    for _ in 0..4 { play.ask() }
    play.skip_days([1, 4, 6])
    for _ in 0..20 {
      match play.rng.below(14) {
        0..=2 => play.register()
        3 | 4 => play.acquire()
        5 => play.accept()
        6 => play.withdraw()
        7 => play.add_site()
        8 | 9 => play.skip_days([1, 2])
        10 => play.ask()
        else => play.answer()
      }
    }
  }

  play.compare_everything()
}

// ## Comparing

// The date of one of the model's days.
fn date_of(day: Int) -> Date {
  Date { year: 2027, month: 3, day: 1 }.plus_days(day) else panic("a history lasts a few years")
}

fn Play.compare_everything(self) {
  @compare_claims()
  @compare_requests()
  @compare_acquisitions()
  @compare_calendars()
}

fn Play.compare_claims(self) {
  for number, id in @claim_ids { @compare_claim(number, admin().get("/claims/{id}")) }
}

fn Play.compare_claim(self, number: Int, shown: Reply) {
  expect shown.text_at("status") == @model.status(number)
  expect shown.text_at("last_day") == "{date_of(@model.deals[number].last_day)}"
  for line in [1, 2] {
    expect protected(shown, line) == @model.protected(number, line)
    expect unprotected(shown, line) == @model.unprotected(number, line)
  }
}

fn Play.compare_requests(self) {
  statuses = @model.requests.map(request => @model.request_status(request))
  expect in_list(admin().get("/extensions"), "status") == statuses.reversed()
  for at, request in @model.requests {
    if statuses[at] != "pending" { continue }
    expect waiting_behind(@requests[at])
      == @model.waiting(request.deal).map(number => @named(number))
  }
}

// A pending proposal follows the claims, and a settled one stays as it was.
fn Play.compare_acquisitions(self) {
  for waiting in @pending {
    @compare_proposal(read_again(waiting.shown), waiting.purchase)
  }

  for shown in @settled { expect read_again(shown).body == shown.body }
}

fn read_again(shown: Reply) -> Reply { admin().get("/acquisitions/{shown.int_at("id")}") }

fn Play.compare_proposal(self, shown: Reply, purchase: Purchase) {
  found = proposal_items(shown).flat_map(item => {
    item.site_ids.map(id => (id, item.product_line_id, item.keeper, item.basis, item.others))
  })

  expected = @model.proposal(purchase).map(verdict => {
    others = verdict.others.map(number => @named(number))
    (verdict.site, verdict.line, @named(verdict.keeper), verdict.basis, others)
  })

  expect found.sorted_by(row => (row.0, row.1)) == expected
}

fn Play.named(self, number: Int) -> Named {
  deal = @model.deals[number]
  Named {
    claim_id: @claim_ids[number],
    reseller_id: ann_id + deal.reseller,
    last_day: date_of(deal.last_day),
  }
}

data Holding is Json { product_line_id: Int, claim_id: Text }

// Asks who held each site on the days either side of each change of hands, and on the first day and
// today.
fn Play.compare_calendars(self) {
  for id, _ in @model.site_owners {
    var days = Set.of([0, @model.today])
    for day in 0..=@model.today + 90 {
      if @holdings(id, day - 1) != @holdings(id, day) { days.extend([day - 1, day]) }
    }

    for day in days {
      shown = admin().get("/sites/{id}/protections?on={date_of(day)}")
      expect json.decode<List<Holding>>(shown.json_at("items")) == @holdings(id, day)
    }
  }
}

fn Play.holdings(self, site_id: Int, day: Int) -> List<Holding> {
  [1, 2].filter_map(line => {
    number = try @model.holders.get((site_id, line, day))
    some(Holding { product_line_id: line, claim_id: @claim_ids[number] })
  })
}

// ## Steps

fn Play.any_id(edit self) -> Int { 1 + @rng.below(6) }

fn Play.a_few_of(edit self, ids: [Int]) -> List<Int> {
  var chosen = List<Int>()
  for id in ids {
    if @rng.below(5) == 0 { chosen.push(id) }
  }

  chosen
}

fn Play.register(edit self) {
  (reseller, id) = (@rng.below(@resellers.size), @any_id())
  var ask = Ask { lines: if @rng.below(2) == 0 { [1, 2] } else { [1 + @rng.below(2)] } }
  if @rng.below(4) == 0 {
    ask.site = id
  } else {
    family = @model.family(id)
    ask.company = id
    ask.carved_companies = @a_few_of(family[1..])
    ask.carved_sites = @a_few_of(@model.sites_of(family))
  }

  target = if ask.site is none { company(id) } else { site(id) }
  carve_outs = ask.carved_sites.map(site) + ask.carved_companies.map(company)
  reply = register(@resellers[reseller], target, ask.lines, carve_outs)
  outcome = reply.text_at(if reply.status() == 409 { "code" } else { "outcome" })
  expect outcome == @model.register(reseller, ask, @pending.map(waiting => waiting.purchase))
  if reply.status() == 409 { return }

  @claim_ids.push(reply.text_at("id"))
  @compare_claim(@claim_ids.size - 1, reply)
}

fn Play.acquire(edit self) {
  (bought, buyer) = (@any_id(), @any_id())
  (reply, purchase) = (acquire(bought, buyer), @model.acquire(bought, buyer))
  expect reply.status() == if purchase is none { 409 } else { 201 }
  made = purchase else return

  @compare_proposal(reply, made)
  verdicts = @model.proposal(made)
  if verdicts.is_empty() { return @note_settled(reply, made, "nothing_to_settle") }
  expect reply.text_at("status") == "pending"
  @pending.push(Pending { purchase: made, shown: reply, verdicts })
}

fn Play.take_pending(edit self) -> Pending? {
  if @pending.is_empty() { return none }
  @pending.remove(@rng.below(@pending.size))
}

// The manager first tries the version that they read, however long ago that was.
fn Play.accept(edit self) {
  waiting = @take_pending() else return
  var reply = accept(waiting.shown)
  if @model.proposal(waiting.purchase) != waiting.verdicts {
    expect refusal(reply) == "409 proposal_changed"
    reply = accept(read_again(waiting.shown))
  }

  @note_settled(reply, waiting.purchase, "accepted")
  @model.settle(waiting.purchase)
  @compare_claims()
}

fn Play.decline(edit self) {
  waiting = @take_pending() else return
  @note_settled(decline(waiting.shown), waiting.purchase, "declined")
  @compare_claims()
}

fn Play.note_settled(edit self, reply: Reply, purchase: Purchase, status: Str) {
  expect reply.text_at("status") == status
  @compare_proposal(reply, purchase)
  @settled.push(reply)
}

fn Play.withdraw(edit self) {
  if @claim_ids.is_empty() { return }
  number = @rng.below(@claim_ids.size)
  reseller = @resellers[@model.deals[number].reseller]
  reply = withdraw(reseller, "/claims/{@claim_ids[number]}")
  expect reply.status() == if @model.withdraw(number) { 200 } else { 409 }
}

// It usually picks a claim that's about to end, if there is one.
fn Play.ask(edit self) {
  if @claim_ids.is_empty() { return }
  ending = List
    .filled_by(@claim_ids.size, number => number)
    .filter(number => 0 <= @model.deals[number].last_day - @model.today <= 30)
  var number = @rng.below(@claim_ids.size)
  if not ending.is_empty() and @rng.below(5) > 0 { number = ending[@rng.below(ending.size)] }

  days = [1, 14, 90, 90][@rng.below(4)]
  reply = ask(@resellers[@model.deals[number].reseller], "/claims/{@claim_ids[number]}", days)
  expect status_or_code(reply) == @model.ask(number, days)
  if reply.status() == 409 { return }

  expect reply.text_at("new_last_day") == "{date_of(@model.requests[@requests.size].new_last_day)}"
  @requests.push(reply)
  @compare_requests()
}

// It usually picks the oldest pending request, if there is one.
fn Play.answer(edit self) {
  if @requests.is_empty() { return }
  var at = @rng.below(@requests.size)
  pending = @model.requests.find_where(request => @model.request_status(request) == "pending")
  if pending is some(oldest) and @rng.below(5) > 0 { at = oldest }

  if @rng.below(4) == 0 {
    expect status_or_code(deny(@requests[at])) == @model.answer(at, "denied")
  } else {
    expect status_or_code(approve(@requests[at])) == @model.answer(at, "approved")
  }
}

fn status_or_code(reply: Reply) -> Text {
  reply.text_at(if reply.status() == 409 { "code" } else { "status" })
}

fn Play.add_site(edit self) {
  owner = @any_id()
  _ = add_site("Annex", owner)
  @model.add_site(owner)
}

fn Play.skip_to_next_last_day(edit self) {
  today = @model.today
  days_left = @model.deals.map(deal => deal.last_day - today).filter(days => days > 0)
  if days_left.min() is some(days) { @skip_days([days]) }
}

fn Play.skip_days(edit self, choices: [Int]) {
  @compare_claims()
  @compare_requests()
  days = choices[@rng.below(choices.size)]
  skip_days(days)
  @model.today += days
}
