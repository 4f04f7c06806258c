// The approved pictures, and how far each is from the images that it might share.
import cores
import ./branch { Branch }
import ./difference { Difference, Tolerance, are_close, is_within }
import ./members { Followers }
import ./picture { ImageId, Picture }
import ./scene { Scene }
import ./sharing { Pictured, Matches }
import ./tree { Override, Platform, Reference, Tree, has_children, is_at_or_below, resolve }

pub data UnknownPlatform { name: Text }
pub data OutsideBranch { name: Text, branch: Text }

// Everything is kept by id, so equal pictures are measured once, and no measurement goes stale when
// the scene changes.
pub type Approval {
  pub readonly tolerance: Tolerance,
  pub readonly branch_name: Text?,
  pub readonly heir_names: Set<Text>,                    // the platforms that are to inherit again
  pub readonly picture_ids: Map<Text, ImageId> = Map(),  // by platform
  pictures: Map<ImageId, Picture> = Map(),
  // From a picture to another image. An image of another shape has no entry.
  differences: Map<(ImageId, ImageId), Difference> = Map(),
  // The images that have been downloaded or uploaded, so the store's copy is known to be good.
  pub readonly verified: Set<ImageId> = Set(),
}
  claim every name in @heir_names { @branch_name is none and not @picture_ids.has(name) }
  claim every id, picture in @pictures { picture.has_id(id) }
  claim every (own, other), found in @differences {
    if found.is_tolerated { are_close(own, other, @tolerance) }
  }
  claim every (_, other), _ in @differences { @pictures.has(other) or @verified.has(other) }

pub spec fn Approval.is_picture_for(self, platform: Str, picture: Picture) -> Bool {
  @picture_ids.get(platform) is some(id) and picture.has_id(id)
}

pub spec fn Approval.is_in_branch(self, tree: Tree, platform: Int) -> Bool {
  @branch_name is some(name)
    and tree.find(name) is some(top)
    and is_at_or_below(tree, top, platform)
}

pub spec fn Approval.is_group(self, tree: Tree, platform: Int) -> Bool {
  @is_in_branch(tree, platform)
    and has_children(tree, platform)
    and not @picture_ids.has(tree.nodes[platform].name)
}

// Whether a platform is in the approval. This goes by the command line, and not by `Members`.
pub spec fn Approval.includes(self, tree: Tree, platform: Int) -> Bool {
  0 <= platform < tree.nodes.size
    and (@picture_ids.has(tree.nodes[platform].name)
      or @is_group(tree, platform)
      or @heir_names.has(tree.nodes[platform].name))
}

// These heirs are among those that were named, or this branch has every platform with a picture.
pub spec fn Approval.admits(self, tree: Tree, followers: Followers) -> Bool {
  match followers {
    :heirs(heirs) => every heir in heirs {
      tree.nodes.get(heir) is some(node) and @heir_names.has(node.name)
    }
    :branch(branch) => branch.is_whole(tree) and every name, _ in @picture_ids {
      tree.find(name) is some(platform) and branch.platforms.has(platform)
    }
  }
}

// With these overrides, each platform with a picture has a reference within tolerance of it.
pub spec fn Approval.is_met(self, tree: Tree, overrides: [Override]) -> Bool {
  every name, own in @picture_ids {
    tree.find(name) is some(platform)
      and resolve(tree, overrides, platform) is some(id)
      and are_close(own, id, @tolerance)
  }
}

// With these overrides, the store has a good copy of the reference of each platform with a picture.
pub spec fn Approval.is_verified(self, tree: Tree, overrides: [Override]) -> Bool {
  every name, _ in @picture_ids {
    tree.find(name) is some(platform)
      and resolve(tree, overrides, platform) is some(id)
      and @verified.has(id)
  }
}

// With these overrides, every heir inherits.
pub spec fn Approval.is_released(self, tree: Tree, overrides: [Override]) -> Bool {
  every name in @heir_names {
    tree.find(name) is some(platform) and overrides.get(platform) == :inherit
  }
}

pub spec fn has_distinct_names(pictures: [(Text, Picture)]) -> Bool {
  every later in 0..pictures.size, earlier in 0..later { pictures[earlier].0 != pictures[later].0 }
}

// Takes each picture with its platform's name, and the platforms that `--branch` or `--inherit`
// name.
pub fn Approval.new(
  take pictures: List<(Text, Picture)>,
  tolerance: Tolerance,
  take branch_name: Text? = none,
  take heir_names: Set<Text> = Set(),
) -> Approval {
  proved require has_distinct_names(pictures)
  proved require branch_name is none or heir_names.is_empty()
  proved require every (name, _) in pictures { not heir_names.has(name) }
  claim result.tolerance == tolerance and result.verified.is_empty()
  claim result.branch_name == branch_name and identical(result.heir_names, heir_names)
  claim every (name, picture) in pictures { result.is_picture_for(name, picture) }
  claim every name, _ in result.picture_ids {
    any given in pictures { given.0 == name }
  }

  var approval = Approval { tolerance, branch_name, heir_names }
  for (platform, picture) in take pictures { approval.add(platform, picture) }

  approval
}

fn Approval.add(edit self, platform: Str, take picture: Picture) {
  proved require not @heir_names.has(platform)

  id = picture.id()
  @picture_ids[platform] = id
  if @pictures.has(id) { return }

  for (other, found) in @compare_with(picture) {
    invariant every (_, image), _ in @differences {
      image == id or @pictures.has(image) or @verified.has(image)
    }

    proof difference.within_both_ways(@pictures[other], picture, @tolerance)
    @differences[(id, other)] = found
    @differences[(other, id)] = found
  }

  proof difference.within_itself(picture, @tolerance)
  @differences[(id, id)] = Difference {}
  @pictures[id] = picture
}

// Measures a stored image against every picture. Its pixels aren't needed after that.
pub fn Approval.measure(edit self, id: ImageId, image: Picture) {
  proved require image.has_id(id)

  @verified.add(id)
  if @is_picture(id) { return }  // It was measured when it was added.
  for (own, found) in @compare_with(image) { @differences[(own, id)] = found }
}

pub fn Approval.record_upload(edit self, id: ImageId) { @verified.add(id) }

fn Approval.compare_with(self, image: Picture) -> List<(ImageId, Difference)> {
  claim every (id, found) in result {
    @pictures.get(id) is some(own) and found.is_tolerated == is_within(own, image, @tolerance)
  }

  results =
    cores.map(@pictures.keys(), id => (id, difference.measure(@pictures[id], image, @tolerance)))
  results.filter_map(((id, found)) => (id, try found))
}

pub fn Approval.has_verified(self, id: ImageId) -> Bool { @verified.has(id) }

pub fn Approval.is_picture(self, id: ImageId) -> Bool { @pictures.has(id) }

pub fn Approval.unverified_pictures(self) -> Set<ImageId> {
  claim every id: ImageId {
    result.has(id) == (@pictures.has(id) and not @verified.has(id))
  }

  Set.of(@pictures.keys()).difference(@verified)
}

pub fn Approval.pictured_names(self) -> List<Text> { @picture_ids.keys().sorted() }

pub fn Approval.has_picture(self, platform: Str) -> Bool { @picture_ids.has(platform) }

pub fn Approval.picture(self, id: ImageId) -> read Picture { @pictures[id] }

// Returns none if there's no reference, or if it has another shape than the platform's picture.
pub fn Approval.difference(self, platform: Str, reference: Reference) -> Difference? {
  @differences.get((@picture_ids[platform], try reference))
}

pub fn Approval.followers_in(self, tree: Tree) -> Followers {
  claim if succeeds { (result is :branch(_)) == (@branch_name is not none) }
  claim if succeeds { @admits(tree, result) }
  claim if succeeds {
    every platform: Platform {
      if result.has(platform) { @includes(tree, platform) }
    }
  }

  if @branch_name is some(top) { :branch(@branch_in(tree, top)) } else { :heirs(@heirs_in(tree)) }
}

// Fails unless the tree has the branch, and every picture is for a platform in it.
fn Approval.branch_in(self, tree: Tree, top: Str) -> Branch {
  proved require @branch_name == top
  claim if succeeds { result.is_whole(tree) }
  claim if succeeds {
    every name, _ in @picture_ids {
      tree.find(name) is some(platform) and result.platforms.has(platform)
    }
  }

  claim if succeeds {
    every platform: Platform {
      result.platforms.has(platform) == @is_in_branch(tree, platform)
        and result.groups.has(platform) == @is_group(tree, platform)
    }
  }

  branch = Branch(tree, find(tree, top), Set.of(@picture_ids.keys()))
  for name in @pictured_names() {
    if not branch.platforms.has(find(tree, name)) { fail OutsideBranch { name, branch: top } }
  }

  branch
}

// Fails unless the tree has every heir.
fn Approval.heirs_in(self, tree: Tree) -> Set<Platform> {
  claim if succeeds {
    every name in @heir_names { tree.find(name) is some(platform) and result.has(platform) }
  }

  claim if succeeds {
    every platform in result {
      tree.nodes.get(platform) is some(node) and @heir_names.has(node.name)
    }
  }

  Set.of(@heir_names.keys().sorted().map(name => find(tree, name)))
}

fn find(tree: Tree, name: Str) -> Platform { tree.find(name) else fail UnknownPlatform { name } }

// Finds each picture's matches, among the images that the scene uses and the pictures.
// An unused image is left out even if it has been measured, since a fresh run wouldn't measure it.
// A damaged image can't be measured, so it's only a match if it's one of the pictures.
//
// A branch only has the pictures that the run would add without it, or in their place the images
// that an earlier plan chose.
pub fn Approval.matches_in(self, scene: Scene, planned: List<ImageId>? = none) -> Pictured {
  claim if succeeds {
    every name, _ in @picture_ids {
      scene.tree.find(name) is some(platform) and result.has(platform)
    }
  }

  claim if succeeds {
    every platform, matches in result {
      scene.tree.nodes.get(platform) is some(node)
        and scene.tree.find(node.name) == platform
        and @are_matches(node.name, matches)
    }
  }

  in_use = scene.images.keys().filter(id => scene.refers_to(id))
  pictured = @all_matches_among(in_use + @pictures.keys(), scene.tree)
  if @branch_name is none { return pictured }

  chosen = planned
    else sharing.choose_references(scene, pictured, Set()).filter_map(reference => reference)
  @all_matches_among(in_use + chosen, scene.tree)
}

fn Approval.all_matches_among(self, images: [ImageId], tree: Tree) -> Pictured {
  claim if succeeds {
    every name, _ in @picture_ids { tree.find(name) is some(platform) and result.has(platform) }
  }

  claim if succeeds {
    every platform, matches in result {
      tree.nodes.get(platform) is some(node)
        and tree.find(node.name) == platform
        and @are_matches(node.name, matches)
    }
  }

  // Sorting settles ties, so the result doesn't depend on the order of the arguments.
  candidates = Set.of(images).keys().sorted()
  var pictured: Pictured = Map()
  names = @pictured_names()
  for done, name in names {
    invariant every earlier in names[..done] {
      tree.find(earlier) is some(platform) and pictured.has(platform)
    }

    pictured[find(tree, name)] = @matches_among(candidates, name)
  }

  pictured
}

spec fn Approval.are_matches(self, platform: Str, ids: [ImageId]) -> Bool {
  @picture_ids.get(platform) is some(own) and every id in ids {
    are_close(own, id, @tolerance) and (@pictures.has(id) or @verified.has(id))
  }
}

fn Approval.matches_among(self, candidates: [ImageId], platform: Str) -> Matches {
  claim @are_matches(platform, result)

  own = @picture_ids[platform]
  candidates.filter(id => @differences.get((own, id))?.is_tolerated == true).sorted_by(id => {
    found = @differences[(own, id)]
    (found.largest_gap, found.changed_pixels)
  })
}
