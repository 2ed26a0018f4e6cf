// Made-up rivers for trying the app, each at a different point of its trip.
import calls
import server/backend { Staff, Tx }
import ../share/census { Group, Households, Note, Place, Tally }
import ../share/trip { Day, Km, Name, Trip }
import ./river { Report, River, Settlement, Stamp }
import ./state { State }

// `away` has each group's households and the days from today until they're home, and a note.
type Finding = nothing | all_home | away(List<(Households, Int?)>, Note)

data Sample { name: Name, km: Km, households: Households, finding: Finding }

fn at(km: Km, name: Name, households: Households, take finding: Finding) -> Sample {
  Sample { name, km, households, finding }
}

const purus: List<Sample> = [
  at(612, "Foz do Tapauá", 46, :away([(9, 3)], "At the fishing lakes")),
  at(571, "Camaruã", 18, :all_home),
  at(520, "Bela Rosa", 27, :away([(3, 1)], "")),
  at(468, "Jatuarana", 34, :away([(5, 3), (7, 6)], "Gathering Brazil nuts")),
  at(409, "São Sebastião", 15, :nothing),
  at(352, "Itaboca", 52, :away([(7, 4)], "In town for their pensions")),
  at(297, "Santa Luzia", 21, :away([(6, 30)], "Moved to dry land for the flood")),
  at(236, "Arumã", 63, :away([(8, 8), (2, 31), (1, none)], "At a wedding upriver")),
  at(171, "Paricatuba", 24, :all_home),
  at(118, "Lago do Ayapuá", 38, :away([(2, none)], "Houses shut, and no word")),
  at(54, "Surara", 29, :away([(4, 2)], "")),
]

const jurua: List<Sample> = [
  at(430, "Xibauazinho", 14, :nothing),
  at(377, "Boca do Xeruã", 22, :nothing),
  at(315, "São Raimundo", 36, :nothing),
  at(248, "Bauana", 31, :away([(8, 14)], "Tapping rubber")),
  at(190, "Imperatriz", 19, :nothing),
  at(133, "Roque", 88, :away([(10, 9), (3, 15)], "Making farinha in their fields")),
  at(76, "Pupuaí", 41, :all_home),
  at(28, "Gumo do Facão", 17, :all_home),
]

const negro: List<Sample> = [
  at(290, "Tapereira", 16, :away([(5, -3)], "")),
  at(244, "Cumaru", 33, :all_home),
  at(187, "Bacabal", 25, :away([(6, 1)], "Cutting piaçava")),
  at(139, "Romão", 20, :all_home),
  at(92, "Baturité", 28, :away([(1, 0)], "")),
  at(41, "Piloto", 44, :away([(6, 2), (2, 20)], "At the ornamental fish fair")),
]

export mutation load(_: Staff, edit db: State, edit tx: Tx) {
  if db.rivers.size() > 0 {
    fail calls.invalid("Samples can only be loaded while there are no rivers.")
  }

  stamp = Stamp { user_id: tx.user_id, at: tx.now }
  db.put_river(
    tx.new_id(),
    river_of(trip_of("Rio Purus", "Beruri", 640, 2, 5, stamp), purus, stamp),
  )
  db.put_river(
    tx.new_id(),
    river_of(trip_of("Rio Juruá", "Carauari", 450, 9, 3, stamp), jurua, stamp),
  )

  var under_way = river_of(trip_of("Rio Negro", "Barcelos", 300, 0, 3, stamp), negro, stamp)
  under_way.approve(
    under_way.outlook(trip.local_day(tx.now)).suggestion().map(it => it.choice()),
    stamp,
  )
  db.put_river(tx.new_id(), under_way)
}

fn trip_of(
  name: Name,
  port: Name,
  turn_km: Km,
  leaves_in: Int,
  spare_days: Int,
  stamp: Stamp,
) -> Trip {
  leaves_on = days_after(stamp, leaves_in)
  Trip { river: name, port, turn_km, leaves_on, km_per_day: 90, spare_days }
}

fn river_of(take route: Trip, samples: [Sample], stamp: Stamp) -> River {
  settlements = samples.map(sample => Settlement {
    id: "km-{sample.km}",
    place: Place { name: sample.name, km: sample.km, households: sample.households },
    report: tally_of(sample, stamp).map(tally => Report { tally, stamp }),
  })

  River { trip: route, settlements, last_heard_at: stamp.at, has_news: true, is_sample: true }
}

fn tally_of(sample: Sample, stamp: Stamp) -> Tally? {
  match sample.finding {
    :nothing => none
    :all_home => Tally { counted: sample.households, absent: 0, groups: [] }
    :away(away, note) => {
      groups = away.map(((households, home_in)) => Group {
        households,
        home_on: home_in.map(days => days_after(stamp, days)),
      })

      absent = census.households_in(groups)
      Tally { counted: sample.households - absent, absent, groups, note }
    }
  }
}

fn days_after(stamp: Stamp, days: Int) -> Day {
  trip.local_day(stamp.at).plus_days(days) else panic("the clock is centuries out")
}
