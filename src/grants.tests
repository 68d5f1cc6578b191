import ./access { LineId, SiteId }

const pumps = Slot { site_id: SiteId(1), product_line_id: LineId(1) }
const valves = Slot { site_id: SiteId(1), product_line_id: LineId(2) }

expect decide([pumps], Set.of([valves])) == Grant { outcome: :granted, slots: [pumps] }
expect decide([pumps, valves], Set.of([valves])) == Grant { outcome: :trimmed, slots: [pumps] }
expect decide([valves], Set.of([valves])) fails :already_protected
expect decide([], Set()) fails :no_sites
