// Chooses a branch's references by trying every way, in the words of README.md. It shares no code
// with the program.

// A picture's matches are closest first. A platform is `fixed` if it's outside the approval.
pub type Role = picture(matches: List<Text>) | group | fixed

// Parents come before their children.
pub data ModelPlatform { parent: Int?, had: Text?, role: Role }

type Way = List<Text?>

fn inherited(platforms: [ModelPlatform], way: Way, at: Int) -> Text? {
  way[try platforms[at].parent]
}

// Returns every way that the rules allow, for the platforms from `at` on.
fn allowed_ways(platforms: [ModelPlatform], at: Int) -> List<Way> {
  if at == platforms.size { return [platforms.map(platform => platform.had)] }

  var ways = List<Way>()
  for way in allowed_ways(platforms, at + 1) {
    var options = Set<Text?>()
    match platforms[at].role {
      :picture(matches) => for id in matches { options.add(id) }
      :fixed => options.add(platforms[at].had)
      :group => for other, platform in platforms {
        if platform.parent == at { options.add(way[other]) }
      }
    }

    for option in options {
      var next = copy way
      next[at] = option
      ways.push(next)
    }
  }

  ways
}

fn overrides_needed(platforms: [ModelPlatform], way: Way) -> Int {
  var count = 0
  for at, reference in way {
    if reference != inherited(platforms, way, at) { count += 1 }
  }

  count
}

// Returns the reference that each platform ends with.
pub fn best_way(platforms: [ModelPlatform]) -> List<Text?> {
  var ways = allowed_ways(platforms, 0)
  fewest = ways.map(way => overrides_needed(platforms, way)).min() else panic("there's a way")
  ways.retain(way => overrides_needed(platforms, way) == fewest)

  for at, platform in platforms {
    var preferred: List<Text?> = [inherited(platforms, ways[0], at), platform.had]
    ids = if platform.role is :picture(matches) {
      matches
    } else {
      ways.filter_map(way => way[at]).sorted()
    }

    for id in ids { preferred.push(id) }
    preferred.push(none)

    place = preferred.find_where(option => ways.any(way => way[at] == option))
      else panic("it lists every option")
    ways.retain(way => way[at] == preferred[place])
  }

  ways[0]
}
