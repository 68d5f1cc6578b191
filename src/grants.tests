import ./access { LineId, SiteId }

const pumps = Slot { site_id: SiteId(1), product_line_id: LineId(1) }
const valves = Slot { site_id: SiteId(1), product_line_id: LineId(2) }

expect decide([pumps], Set.of([valves]), Set()) == Grant { outcome: :granted, slots: [pumps] }

expect decide([pumps, valves], Set.of([valves]), Set())
  == Grant { outcome: :trimmed, slots: [pumps] }

expect decide([valves], Set.of([valves]), Set()) fails :already_protected
expect decide([], Set(), Set()) fails :no_sites

expect decide([pumps, valves], Set(), Set.of([valves]))
  == Grant { outcome: :trimmed, slots: [pumps] }

expect decide([valves], Set.of([valves]), Set.of([valves])) fails :cooling_off
expect decide([pumps, valves], Set.of([pumps]), Set.of([valves])) fails :already_protected
