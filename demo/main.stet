// Keeps the sizes of some folders up to date, and prints only the ones that would need redrawing.

import subtotals { Branch, Edit, Tree }

fn add(left: Int, right: Int) -> Int { left + right }

fn size_text(size: Int?) -> Text {
  if size is some(kilobytes) { "{kilobytes} KB" } else { "absent" }
}

fn send(title: Str, edit folders: Tree<Text, Int>, edits: [Edit<Text, Int>]) {
  Console.print(title)
  changes = folders.apply(edits) catch refusal {
    Console.print("  {refusal}")
    return
  }

  for change in changes {
    Console.print("  {change.id}: {size_text(change.before)} -> {size_text(change.after)}")
  }
}

// Reads a part of the tree at a time, as a view of a large one would.
fn browse(folders: Tree<Text, Int>) {
  page = folders.page("home", 0, 1) else []
  Console.print("home's first page is {page}, of {folders.child_count("home") else 0} children")
  selected = folders.total("trash", :after("plan.txt"), :last_in("trash"))
  Console.print("the trash has {size_text(selected)} after plan.txt")
  if folders.search("trash", :before("trash"), :forward, size => size > 500) is some(found) {
    Console.print("it passes 500 KB at {found.id}, after {size_text(found.passed_over)}")
  }
}

fn main() {
  home = Branch<Text, Int> {
    id: "home",
    value: 0,
    children: [
      Branch { id: "photos", value: 0, children: [Branch { id: "heron.jpg", value: 900 }] },
      Branch { id: "work", value: 0, children: [Branch { id: "plan.txt", value: 4 }] },
      // The trash has a size of its own, which doesn't count toward home's.
      Branch { id: "trash", value: 0, is_opted_out: true },
    ],
  }

  var folders = Tree.of(home, add)
  send("Save two files", edit folders, [
    :insert("otter.jpg", 700, :after("heron.jpg")),
    :set("plan.txt", 6),
  ])

  send("Use a photo at work", edit folders, [:move("heron.jpg", :last_in("work"))])
  send("Throw the work away", edit folders, [:move("work", :last_in("trash"))])
  send("Put the trash inside itself", edit folders, [
    :remove("photos"),
    :move("trash", :last_in("work")),
  ])
  Console.print("home is still {size_text(folders.summary("home"))}")
  browse(folders)
}
