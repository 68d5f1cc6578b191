// Takes random steps on both the server and the model, and expects them to agree.
import random
import server/scenarios { TestClient }
import ./helpers {
  accept, acquire, add_site, admin, claim_path, company, protected, register, site, skip_days,
}
import ./model { Ask, Model, Purchase }

type Play {
  rng: random.Rng,
  resellers: List<TestClient>,
  model: Model = Model {},
  claim_paths: List<Text> = [],
  unsettled: List<(Int, Purchase)> = [],
}

pub fn run(seed: u64, resellers: [TestClient], steps: Int) {
  var play = Play { rng: random.new(seed), resellers }
  for _ in 0..steps {
    match play.rng.below(12) {
      0..=3 => play.register()
      4..=6 => play.acquire()
      7 | 8 => play.accept()
      9 => play.withdraw()
      10 => play.add_site()
      else => play.skip_days()
    }
  }

  play.compare()
}

fn Play.compare(self) {
  for number, path in @claim_paths {
    shown = admin().get(path)
    for line in [1, 2] {
      expect protected(shown, line) == @model.protected(number, line)
    }
  }
}

fn Play.any_id(edit self) -> Int { 1 + @rng.below(6) }

fn Play.a_few_of(edit self, ids: [Int]) -> List<Int> {
  var chosen = List<Int>()
  for id in ids {
    if @rng.below(5) == 0 { chosen.push(id) }
  }

  chosen
}

fn Play.register(edit self) {
  (reseller, id) = (@rng.below(@resellers.size), @any_id())
  var ask = Ask { lines: if @rng.below(2) == 0 { [1, 2] } else { [1 + @rng.below(2)] } }
  if @rng.below(4) == 0 {
    ask.site = id
  } else {
    family = @model.family(id)
    ask.company = id
    ask.carved_companies = @a_few_of(family[1..])
    ask.carved_sites = @a_few_of(@model.sites_of(family))
  }

  target = if ask.site is none { company(id) } else { site(id) }
  carve_outs = ask.carved_sites.map(site) + ask.carved_companies.map(company)
  reply = register(@resellers[reseller], target, ask.lines, carve_outs)
  outcome: Text = if reply.status() == 409 { "refused" } else { reply.text_at("outcome") }
  expect outcome == @model.register(reseller, ask)
  if outcome != "refused" { @claim_paths.push(claim_path(reply)) }
}

fn Play.acquire(edit self) {
  (bought, buyer) = (@any_id(), @any_id())
  (reply, purchase) = (acquire(bought, buyer), @model.acquire(bought, buyer))
  expect reply.status() == if purchase is none { 409 } else { 201 }
  if purchase is some(made) {
    if reply.text_at("status") == "pending" {
      @unsettled.push((reply.int_at("id"), made))
    } else {
      @model.settle(made)  // If there was something to settle after all, the two now differ.
    }
  }
}

fn Play.accept(edit self) {
  if @unsettled.is_empty() { return }
  (id, purchase) = @unsettled.remove(@rng.below(@unsettled.size))
  expect accept(admin().get("/acquisitions/{id}")).status() == 200
  @model.settle(purchase)
  @compare()
}

fn Play.withdraw(edit self) {
  if @claim_paths.is_empty() { return }
  number = @rng.below(@claim_paths.size)
  reply = @resellers[@model.deals[number].reseller].post("{@claim_paths[number]}/withdraw", "")
  expect reply.status() == if @model.withdraw(number) { 200 } else { 409 }
}

fn Play.add_site(edit self) {
  owner = @any_id()
  _ = add_site("Annex", owner)
  @model.add_site(owner)
}

fn Play.skip_days(edit self) {
  @compare()
  days = [1, 44, 45][@rng.below(3)]
  skip_days(days)
  @model.today += days
}
