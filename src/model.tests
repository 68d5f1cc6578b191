// A slow, plain version of the rules, which calls none of the server's code. It walks down the tree
// where the server walks up, and keeps a holder for each single day. It starts with the customers
// of `add_customers`, and its days count from 0.

pub data Ask {
  site: Int? = none,
  company: Int? = none,
  carved_sites: List<Int> = [],
  carved_companies: List<Int> = [],
  lines: List<Int>,
}

pub data Deal { reseller: Int, ask: Ask, first_day: Int, last_day: Int, is_withdrawn: Bool = false }

pub data Request { deal: Int, days: Int, new_last_day: Int, answer: Text? = none }

// The sites that changed hands, and the deals that newly covered them.
pub data Purchase { sites: List<Int>, deals: List<Int> }

// What a proposal says of one site and line. `last_days` are the keeper's and the others'.
pub data Verdict {
  site: Int,
  line: Int,
  keeper: Int,
  last_days: List<Int>,
  basis: Text,
  others: List<Int>,
}

// A deal is known by its place in `deals`, so a lower number is older.
pub data Model {
  today: Int = 0,
  parents: Map<Int, Int> = Map.of_pairs([(2, 1), (3, 2), (5, 4)]),
  site_owners: Map<Int, Int> = Map.of([1, 2, 3, 4, 5, 6], id => (id, id)),
  deals: List<Deal> = [],
  requests: List<Request> = [],
  holders: Map<(Int, Int, Int), Int> = Map(),  // The deal for each site, line and day.
}

pub fn Model.family(self, top: Int, without: [Int] = []) -> List<Int> {
  if without.has(top) { return [] }
  var found: List<Int> = [top]
  for child, parent in @parents {
    if parent == top { found += @family(child, without) }
  }

  found
}

pub fn Model.sites_of(self, companies: [Int]) -> List<Int> {
  @site_owners.filter_map((site, owner) => if companies.has(owner) { some(site) } else { none })
}

fn Model.covered(self, ask: Ask) -> List<Int> {
  if ask.site is some(site) { return [site] }
  top = ask.company else panic("an ask has a target")
  @sites_of(@family(top, ask.carved_companies)).filter(site => not ask.carved_sites.has(site))
}

// The active deals that cover a site and line, oldest first.
fn Model.wanting(self, site: Int, line: Int) -> List<Int> {
  List.filled_by(@deals.size, number => number).filter(number => {
    ask = @deals[number].ask
    @is_active(number) and ask.lines.has(line) and @covered(ask).has(site)
  })
}

fn Model.is_active(self, number: Int) -> Bool {
  not @deals[number].is_withdrawn and @today <= @deals[number].last_day
}

pub fn Model.status(self, number: Int) -> Text {
  if @is_active(number) { return "active" }
  if @deals[number].is_withdrawn { "withdrawn" } else { "expired" }
}

fn Model.give_if_free(edit self, site: Int, line: Int, number: Int) {
  if @holders.has((site, line, @today)) { return }
  for day in @today..=@deals[number].last_day { @holders[(site, line, day)] = number }
}

pub fn Model.protected(self, number: Int, line: Int) -> List<Int> {
  @site_owners.keys().filter(site => @holders.get((site, line, @today)) == number)
}

// The sites and lines that a deal protects on its last day.
fn Model.held_at_end(self, number: Int) -> List<(Int, Int)> {
  @site_owners.keys()
    .flat_map(site => [1, 2].map(line => (site, line)))
    .filter(((site, line)) => @holders.get((site, line, @deals[number].last_day)) == number)
}

pub fn Model.unprotected(self, number: Int, line: Int) -> List<Int> {
  ask = @deals[number].ask
  if not ask.lines.has(line) { return [] }
  @covered(ask).filter(site => not @protected(number, line).has(site))
}

// The free sites and lines that these purchases' proposals would give to a keeper.
fn Model.reserved(self, pending: [Purchase]) -> List<(Int, Int)> {
  pending
    .flat_map(purchase => @proposal(purchase))
    .filter(verdict => verdict.basis != "already_protected")
    .map(verdict => (verdict.site, verdict.line))
}

fn Model.is_cooling_off(self, reseller: Int, site: Int, line: Int) -> Bool {
  for number, deal in @deals {
    if deal.reseller != reseller or (deal.is_withdrawn and deal.last_day == deal.first_day) {
      continue
    }

    if 1 <= @today - deal.last_day <= 14 and @holders.get((site, line, deal.last_day)) == number {
      return true
    }
  }

  false
}

// Returns the outcome, or the code of the refusal.
pub fn Model.register(edit self, reseller: Int, ask: Ask, pending: [Purchase]) -> Text {
  (sites, reserved) = (@covered(ask), @reserved(pending))
  if sites.is_empty() { return "no_sites" }
  allowed = sites
    .flat_map(site => ask.lines.map(line => (site, line)))
    .filter(((site, line)) => not @is_cooling_off(reseller, site, line))
  if allowed.is_empty() { return "cooling_off" }
  free = allowed
    .filter(((site, line)) => not @holders.has((site, line, @today)))
    .filter(slot => not reserved.has(slot))
  if free.is_empty() { return "already_protected" }

  @deals.push(Deal { reseller, ask, first_day: @today, last_day: @today + 89 })
  for (site, line) in free { @give_if_free(site, line, @deals.size - 1) }

  if free.size == sites.size * ask.lines.size { "granted" } else { "trimmed" }
}

pub fn Model.withdraw(edit self, number: Int) -> Bool {
  if not @is_active(number) { return false }
  @deals[number].is_withdrawn = true
  today = @today
  @deals[number].last_day = today
  @holders.retain(((_, _, day), holder) => holder != number or day <= today)
  true
}

pub fn Model.request_status(self, request: Request) -> Text {
  if request.answer is some(answer) { return answer }
  deal = @deals[request.deal]
  if deal.is_withdrawn or @today > request.new_last_day { return "lapsed" }
  if @today - deal.last_day <= 7 { "pending" } else { "lapsed" }
}

// Returns the request's status, or the code of the refusal.
pub fn Model.ask(edit self, number: Int, days: Int) -> Text {
  earlier = @requests.filter(request => request.deal == number)
  approved = earlier.filter(request => request.answer == "approved").sum(request => request.days)
  if not @is_active(number) { return "not_active" }
  if earlier.any(request => request.answer is none) { return "already_pending" }
  if @deals[number].last_day >= @today + 30 { return "too_early" }
  if 90 + approved + days > 270 { return "too_long" }
  @requests.push(Request { deal: number, days, new_last_day: @deals[number].last_day + days })
  "pending"
}

// Returns the request's status, or the code of the refusal.
pub fn Model.answer(edit self, at: Int, answer: Str) -> Text {
  request = @requests[at]
  if @request_status(request) != "pending" { return "not_pending" }
  @requests[at].answer = answer
  if answer == "denied" { return answer }

  for (site, line) in @held_at_end(request.deal) {
    if @holders.get((site, line, @today)) is some(holder) and holder != request.deal { continue }
    for day in @today..=request.new_last_day { @holders[(site, line, day)] = request.deal }
  }

  @deals[request.deal].last_day += request.days
  answer
}

pub fn Model.waiting(self, number: Int) -> List<Int> {
  wanting = @held_at_end(number).flat_map(((site, line)) => @wanting(site, line))
  Set.of(wanting).keys().filter(other => @deals[other].reseller != @deals[number].reseller).sorted()
}

pub fn Model.add_site(edit self, company: Int) {
  site = @site_owners.size + 1
  @site_owners[site] = company
  @settle(Purchase { sites: [site], deals: List.filled_by(@deals.size, number => number) })
}

pub fn Model.acquire(edit self, company: Int, acquirer: Int) -> Purchase? {
  if @family(company).has(acquirer) or @parents.get(company) == acquirer { return none }
  before = @deals.map(deal => @covered(deal.ask))
  @parents[company] = acquirer
  deals = List
    .filled_by(@deals.size, number => number)
    .filter(number => @covered(@deals[number].ask).any(site => not before[number].has(site)))
  Purchase { sites: @sites_of(@family(company)), deals }
}

// In order of site, and then of line.
pub fn Model.proposal(self, purchase: Purchase) -> List<Verdict> {
  var verdicts = List<Verdict>()
  for site in purchase.sites {
    for line in [1, 2] {
      wanting = @wanting(site, line)
      if not wanting.any(number => purchase.deals.has(number)) { continue }

      holder = @holders.get((site, line, @today))
      keeper = holder else wanting[0]
      others = wanting.filter(number => number != keeper)
      var basis: Text = if others.is_empty() { "uncontested" } else { "seniority" }
      if holder is not none { basis = "already_protected" }
      verdicts.push(Verdict {
        site,
        line,
        keeper,
        last_days: ([keeper] + others).map(number => @deals[number].last_day),
        basis,
        others,
      })
    }
  }

  verdicts
}

pub fn Model.settle(edit self, purchase: Purchase) {
  for site in purchase.sites {
    for line in [1, 2] {
      wanting = @wanting(site, line)
      if wanting.any(number => purchase.deals.has(number)) { @give_if_free(site, line, wanting[0]) }
    }
  }
}
