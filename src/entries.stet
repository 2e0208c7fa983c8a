// The processes and dimensions that both kinds of file list, and how they become Dimensions.
import json
import ./dimension {
  Dimension, Offer, Offers, Price, Process, Purchase, Source, has_possible_sigmas,
}
import ./lengths { Extent, Length }
import ./names { Name, as_seen }
import ./refusal { InvalidFile, invalid }
import ./sigmas
import ./stack { Dimensions }

// Any length is read as a sigma, as in a Purchase, so that a refusal can give its true limits.
pub data ProcessEntry { name: Name, sigma: Length, tightest: Extent = 0 }

pub data DimensionEntry {
  name: Name,
  nominal: Extent,
  costs: Map<Text, Price>?,
  purchased: Purchase?,
}

type Shop = Map<Text, Process>

pub spec fn are_listed(
  dimensions: [Dimension],
  processes: [ProcessEntry],
  entries: [DimensionEntry],
) -> Bool {
  any shop: Shop {
    is_shop_of(shop, processes) and are_dimensions_of(dimensions, entries, shop)
  }
}

// The shop has just the file's processes, each under its own name and with its own figures.
spec fn is_shop_of(shop: Shop, entries: [ProcessEntry]) -> Bool {
  (every name, _ in shop {
    any entry in entries { entry.name == name }
  })
    and every entry in entries {
      shop.get(entry.name) is some(process)
        and process.name == entry.name
        and process.sigma == entry.sigma
        and process.tightest == entry.tightest
    }
}

spec fn are_dimensions_of(dimensions: [Dimension], entries: [DimensionEntry], shop: Shop) -> Bool {
  dimensions.size == entries.size and every i, entry in entries {
    dimensions[i].name == entry.name
      and dimensions[i].nominal == entry.nominal
      and is_source_of(dimensions[i].source, entry, shop)
  }
}

spec fn is_source_of(source: Source, entry: DimensionEntry, shop: Shop) -> Bool {
  match source {
    :purchased(part) => entry.costs is none and entry.purchased == part
    :made(offers) =>
      entry.purchased is none and entry.costs is some(costs) and are_offers_of(offers, costs, shop)
  }
}

// There's an offer for each of the costs, at that price, by the process of that name.
spec fn are_offers_of(offers: [Offer], costs: Map<Text, Price>, shop: Shop) -> Bool {
  offers.size == costs.size and every i, listed in costs.entry_list() {
    shop.get(listed.key) == offers[i].process and offers[i].cost == listed.value
  }
}

pub fn dimensions_of(processes: [ProcessEntry], entries: [DimensionEntry]) -> Dimensions {
  claim if succeeds { are_listed(result, processes, entries) }

  check_sigmas(processes, entries)
  Dimensions.of(read_dimensions(entries, read_processes(processes)))
    else fail InvalidFile { message: "the stack has no dimensions" }
}

fn check_sigmas(processes: [ProcessEntry], dimensions: [DimensionEntry]) {
  claim succeeds
    == ((every entry in processes { 0 < entry.sigma <= 1_000_000 })
      and are_parts_possible(dimensions))

  for entry in processes {
    if sigmas.objection(entry.name, :process, :decoded(entry.sigma)) is some(error) { fail error }
  }

  for entry in dimensions {
    part = entry.purchased else continue
    sigma = part.sigma else continue
    if sigmas.objection(entry.name, :part(part), :decoded(sigma)) is some(error) { fail error }
  }
}

spec fn are_parts_possible(entries: [DimensionEntry]) -> Bool {
  every entry in entries {
    if entry.purchased is some(part) { has_possible_sigmas(:purchased(part)) }
  }
}

fn read_processes(entries: [ProcessEntry]) -> Shop {
  proved require every entry in entries { 0 < entry.sigma <= 1_000_000 }
  claim if succeeds { is_shop_of(result, entries) }

  var names = Set<Text>(), shop = Map<Text, Process>()
  for entry in entries {
    if not names.add(as_seen(entry.name)) { fail invalid(:process, entry.name, "is listed twice") }
    shop[entry.name] = Process { name: entry.name, sigma: entry.sigma, tightest: entry.tightest }
  }

  shop
}

fn read_dimensions(entries: [DimensionEntry], shop: Shop) -> List<Dimension> {
  proved require are_parts_possible(entries) and every _, process in shop { process.sigma > 0 }
  claim if succeeds { are_dimensions_of(result, entries, shop) }

  var names = Set<Text>(), dimensions = List<Dimension>()
  for entry in entries {
    if not names.add(as_seen(entry.name)) {
      fail invalid(:dimension, entry.name, "is listed twice")
    }

    dimensions.push(Dimension(entry.name, entry.nominal, read_source(entry, shop)))
  }

  dimensions
}

fn read_source(entry: DimensionEntry, shop: Shop) -> Source {
  claim if succeeds { is_source_of(result, entry, shop) }

  match (entry.costs, entry.purchased) {
    (some(costs), none) => :made(read_offers(entry.name, costs, shop))
    (none, some(part)) => :purchased(part)
    else => fail invalid(:dimension, entry.name, `needs "costs" or "purchased", but not both`)
  }
}

fn read_offers(name: Str, costs: Map<Text, Price>, shop: Shop) -> Offers {
  claim if succeeds { are_offers_of(result, costs, shop) }

  var offers = List<Offer>()
  for process_name, cost in costs {
    process = shop.get(process_name)
      else fail invalid(:dimension, name, "uses the unknown process {json.quote(process_name)}")
    offers.push(Offer { process, cost })
  }

  Offers.of(offers) else fail invalid(:dimension, name, "has no process to make it")
}
