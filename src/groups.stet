// Sorts the consoles into groups that have said the same thing and stand in the same place.
import ./fleet { Death }
import ./pattern { Pattern, Sample }

pub type Activity = asking | silent | dead(Death)

pub data Standing {
  activity: Activity = :asking,
  is_aside: Bool = false,
  missed_count: Size = 0,
  // Whether it was sent something, or printed something, since the last report.
  has_news: Bool = true,
  // Whether the reply was too long to keep, and starts with what's left.
  has_lost_start: Bool = false,
}

// What there is to report about one console, with its ignored numbers masked. `last_printed` is its
// prompt, or else its unfinished line.
pub data View { name: Text, standing: Standing, reply: Text, last_printed: Text }

// What a group's members have in common.
pub data Likeness { standing: Standing, reply: Pattern, last_printed: Pattern }

pub data Group { likeness: Likeness, members: List<Size> }

// How many times the groups list this console.
spec fn listings(groups: [Group], console: Int) -> Int {
  groups.sum(each => each.members.count(member => member == console))
}

spec fn describes(likeness: Likeness, view: View) -> Bool {
  likeness.standing == view.standing
    and likeness.reply.reads_as(view.name, view.reply)
    and likeness.last_printed.reads_as(view.name, view.last_printed)
}

// The groups that have news come first, and the largest of them is the commonest reply.
pub fn group(views: [View]) -> List<Group> {
  // Every console is in exactly one group, whatever state it's in.
  claim every console in 0..views.size { listings(result, console) == 1 }

  // What a group says is exactly what each of its members said.
  claim every each in result {
    every member in each.members {
      member < views.size and describes(each.likeness, views[member])
    }
  }

  var groups = partition(likenesses(views))
  groups.sort_by(each => {
    standing = each.likeness.standing
    (not standing.has_news, -each.members.size, standing.is_aside, standing.activity is not :asking)
  })

  groups
}

fn likenesses(views: [View]) -> List<Likeness> {
  claim result.size == views.size
  claim every i in 0..views.size { describes(result[i], views[i]) }

  replies = pattern.describe(views.map(view => Sample { name: view.name, text: view.reply }))
  last_printed =
    pattern.describe(views.map(view => Sample { name: view.name, text: view.last_printed }))
  List.filled_by(views.size, i => {
    Likeness { standing: views[i].standing, reply: replies[i], last_printed: last_printed[i] }
  })
}

fn partition(labels: [Likeness]) -> List<Group> {
  claim every console in 0..labels.size { listings(result, console) == 1 }
  claim every each in result {
    every member in each.members { member < labels.size and labels[member] == each.likeness }
  }

  var groups = List<Group>()
  for index, likeness in labels {
    invariant every console: Int {
      listings(groups, console) == if 0 <= console < index { 1 } else { 0 }
    }

    if groups.find_where(each => each.likeness == likeness) is some(at) {
      groups[at].members.push(index)
    } else {
      groups.push(Group { likeness, members: [index] })
    }
  }

  groups
}
