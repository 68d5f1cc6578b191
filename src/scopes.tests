fn site(id: Int) -> Unit { :site(SiteId(id)) }
fn company(id: Int) -> Unit { :company(CompanyId(id)) }

// Site 9 belongs to company 3, which belongs to 2, which belongs to 1.
fn reaches_site_9(target: Unit, carve_outs: [Unit]) -> Bool {
  scope = Scope { target, carve_outs: Set.of(carve_outs), product_lines: Set() }
  scope.reaches([site(9), company(3), company(2), company(1)])
}

test reaches_site_9 {
  site(9), []                       => true
  site(3), []                       => false
  company(9), []                    => false
  company(1), []                    => true
  company(1), [site(8), company(4)] => true
  company(1), [site(9)]             => false
  company(1), [company(2)]          => false
  company(2), [company(1)]          => true  // The carve-out has become the target's owner.
}
