import ./bids { Grade }

// Makes a publisher's bids from their choices. Lots go in the order of the publishers' names.
fn wants(publisher: Str, choices: [(Str, Grade)]) -> List<Bid> {
  List.filled_by(choices.size, rank => {
    Bid {
      tier: choices[rank].1.tier,
      lot: publisher,
      publisher,
      rank,
      account: publisher,
      name: choices[rank].0,
    }
  })
}

// Tells how each bid ends, by publisher and then by preference.
fn told(lists: [List<Bid>], quota: Size = 1, taken: Taken = Map()) -> List<Text> {
  decisions = settle(lists.flat_map(list => copy list), quota, taken)
  decisions.sorted_by(it => (it.bid.publisher[..], it.bid.rank)).map(decision => {
    ending = match decision.verdict {
      :awarded => "won"
      :existing_name(name) => "is like {name}"
      :rival(at) => "lost to {decisions[at].bid.publisher} {decisions[at].bid.name}"
      :quota_full => "over quota"
    }

    "{decision.bid.publisher} {decision.bid.name} {ending}"
  })
}

expect told([]).is_empty()

test "better evidence wins, and the lot breaks a tie" {
  expect told([wants("ann", [("vue", :weak)]), wants("bo", [("v-ue", :moderate)])])
    == ["ann vue lost to bo v-ue", "bo v-ue won"]

  expect told([wants("bo", [("vue", :weak)]), wants("ann", [("vue", :weak)])])
    == ["ann vue won", "bo vue lost to ann vue"]
}

test "two names that only resemble the same third are both granted" {
  (ann, cy) = (wants("ann", [("bac", :strong)]), wants("cy", [("acb", :weak)]))
  expect told([ann, wants("bo", [("abc", :moderate)]), cy])
    == ["ann bac won", "bo abc lost to ann bac", "cy acb won"]
}

test "a bid that an existing name blocks is nobody's rival, and uses no quota" {
  lists = [wants("ann", [("abc", :strong), ("vue", :weak)]), wants("bo", [("acb", :weak)])]
  expect told(lists, taken: Map.of_pairs([("abc", "bac")]))
    == ["ann abc is like bac", "ann vue won", "bo acb won"]
}

test "a bid that's over its quota is nobody's rival" {
  ann = wants("ann", [("x", :strong), ("y", :strong), ("z", :strong)])
  expect told([ann, wants("bo", [("z", :unproven)])], quota: 2)
    == ["ann x won", "ann y won", "ann z over quota", "bo z won"]
}

test "a publisher gets the first of their own lookalikes, whatever the grades" {
  expect told([wants("ann", [("ab", :weak), ("a-b", :strong), ("a.b", :strong)])], quota: 3)
    == ["ann ab won", "ann a-b lost to ann ab", "ann a.b lost to ann ab"]

  expect told([wants("ann", [("ab", :weak), ("a-b", :strong)])])
    == ["ann ab won", "ann a-b lost to ann ab"]

  expect told([wants("ann", [("ab", :weak), ("vue", :weak), ("a-b", :strong)])])
    == ["ann ab won", "ann vue over quota", "ann a-b lost to ann ab"]
}

test "the lower lookalike wins once the higher drops out, and isn't blamed for that" {
  ann = wants("ann", [("bac", :weak), ("abc", :strong)])
  expect told([ann, wants("bo", [("bca", :moderate)])])
    == ["ann bac lost to bo bca", "ann abc won", "bo bca won"]

  expect told([ann], taken: Map.of_pairs([("bac", "bca")]))
    == ["ann bac is like bca", "ann abc won"]
}

test "a stronger rival is named before the publisher's own higher choice" {
  ann = wants("ann", [("bac", :unproven), ("abc", :moderate)])
  expect told([ann, wants("bo", [("acb", :strong)])], quota: 2)
    == ["ann bac won", "ann abc lost to bo acb", "bo acb won"]
}

test "a higher choice that's in no circle isn't displaced from one" {
  // Ann's abcd is in a circle with her bacd, but her acbd only waits, through Cy, for Di's and
  // Ed's.
  ann = wants("ann", [("bacd", :unproven), ("acbd", :unproven), ("abcd", :strong)])
  (bo, cy) = (wants("bo", [("bacd", :moderate)]), wants("cy", [("cabd", :moderate)]))
  di = wants("di", [("cdab", :unproven), ("cadb", :strong)])
  expect told([ann, bo, cy, di, wants("ed", [("cdab", :moderate)])], quota: 3)[..4]
    == ["ann bacd lost to bo bacd", "ann acbd won", "ann abcd lost to ann acbd", "bo bacd won"]
}

test "a circle's winner that displaces two higher choices leaves room for a lower one" {
  ann = wants("ann", [
    ("p", :weak),
    ("q", :weak),
    ("r", :weak),
    ("bacd", :weak),
    ("acbd", :weak),
    ("abcd", :strong),
    ("y", :weak),
    ("z", :weak),
  ])

  bo = wants("bo", ["abdc", "a-bdc", "ab-dc", "p", "q", "r"].map(name => (name, Grade.moderate)))
  expect told([ann, bo], quota: 3)[3..8] == [
    "ann bacd lost to ann abcd",
    "ann acbd lost to ann abcd",
    "ann abcd won",
    "ann y won",
    "ann z won",
  ]
}

test "the choices on either side of a lookalike that could win a circle make one place" {
  ann = wants("ann", [
    ("bca", :weak),
    ("bac", :moderate),
    ("abc", :strong),
    ("y", :moderate),
    ("acb", :weak),
    ("x", :strong),
  ])

  bo = wants("bo", [("bac", :moderate), ("x", :weak), ("bca", :moderate)])
  expect told([ann, bo], quota: 3)[..6] == [
    "ann bca lost to bo bca",
    "ann bac lost to ann abc",
    "ann abc won",
    "ann y won",
    "ann acb lost to ann abc",
    "ann x won",
  ]
}

test "places that were sure still count when a rival drops out at the same step" {
  // Each of Ann's first two has a rival, and a fallback. Her third is like both, so once its rival
  // is gone, they'd all make one place.
  names = ["bacdef", "abcdfe", "abcdef", "badcef", "acbdfe"]
  ann = wants("ann", names.map(name => (name, Grade.unproven)) + [("z", Grade.strong)])
  bo = wants("bo", [("p", :weak), ("z", :weak), ("bcadef", :weak)])
  cy = wants("cy", [("q", :weak), ("z", :weak), ("abcfde", :weak)])
  other = wants(each("al", "di"), [("r", :strong), ("s", :strong), ("abcedf", :weak)])
  ending = told([ann, bo, cy, other], quota: 2)
  expect ending.has("ann bacdef won") and ending.has("bo z won")
}

test "a claim is revived when its only rival wins a name that they prefer" {
  ann = wants("ann", [("vue", :unproven), ("react", :strong)])
  expect told([ann, wants("bo", [("raect", :weak)])])
    == ["ann vue won", "ann react over quota", "bo raect won"]
}

test "a publisher who loses their first choice keeps the full strength of their second" {
  ann = wants("ann", [("vue", :unproven), ("react", :strong)])
  expect told([ann, wants("bo", [("raect", :moderate)]), wants("cy", [("vue", :weak)])])
    == ["ann vue lost to cy vue", "ann react won", "bo raect lost to ann react", "cy vue won"]
}

test "a revived claim can block another, which revives a third" {
  ann = wants("ann", [("vue", :unproven), ("bacd", :strong)])
  (bo, cy) = (wants("bo", [("abcd", :moderate)]), wants("cy", [("abdc", :weak)]))
  expect told([ann, bo, cy, wants("di", [("adbc", :unproven)])]) == [
    "ann vue won",
    "ann bacd over quota",
    "bo abcd won",
    "cy abdc lost to bo abcd",
    "di adbc won",
  ]
}

test "when each would rather have the other's name, evidence decides" {
  ann = wants("ann", [("x", :weak), ("y", :strong)])
  expect told([ann, wants("bo", [("y", :weak), ("x", :strong)])])
    == ["ann x lost to bo x", "ann y won", "bo y lost to ann y", "bo x won"]
}

test "when no result can honor both evidence and preference, evidence wins" {
  ann = wants("ann", [("bac", :weak), ("acb", :strong)])
  expect told([ann, wants("bo", [("abc", :moderate)])])
    == ["ann bac over quota", "ann acb won", "bo abc lost to ann acb"]
}

test "a circle's winner can crowd out a higher choice that nobody else claimed" {
  ann = wants("ann", [("bac", :weak), ("b-ac", :weak), ("vue", :weak), ("acb", :strong)])
  expect told([ann, wants("bo", [("abc", :moderate)])], quota: 2) == [
    "ann bac won",
    "ann b-ac lost to ann bac",
    "ann vue over quota",
    "ann acb won",
    "bo abc lost to ann acb",
  ]
}

test "a publisher who only waits on others' circle still gets their first choice" {
  ann = wants("ann", [("acb", :unproven), ("vue", :strong)])
  bo = wants("bo", [("x", :weak), ("bac", :moderate)])
  cy = wants("cy", [("bac", :weak), ("x", :moderate)])
  expect told([ann, bo, cy, wants("di", [("abc", :weak)])]).has("ann acb won")
}
