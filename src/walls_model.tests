// Compares the server with a plain model of how walls are told apart. The model knows each name
// and room as a case, so it shares no way of comparing them with the server.
import calls { Edit, Seen }
import server/scenarios { TestClient, kill, start }
import ../share/details { Name, WallDetails, unconfirmed_wall }
import ./farmhouse { kitchen_wall, owner }
import ./main { play }
import ./walls { Wall }

type Label = north | south | east | west
type Room = kitchen | pantry | hall

type Spelling = plain | shouted | curly | run_together | dashed | quoted

data Plan { label: Label, front: Room, back: Room, spelling: Spelling }

fn Plan.details(self) -> WallDetails {
  WallDetails {
    ..kitchen_wall,
    name: spell(@label.name, @spelling),
    front_room: spell(@front.name, @spelling),
    back_room: spell(@back.name, @spelling),
  }
}

fn spell(word: Str, spelling: Spelling) -> Name {
  match spelling {
    :plain => "Tom's {word}"
    :shouted => " TOM'S {word.upper_ascii()}"
    :curly => "Tom’s {word}"
    :run_together => "Toms{word}"
    :dashed => "Tom's–{word}"
    :quoted => "“Tom's” {word}"
  }
}

fn Plan.shares_rooms(self, other: Plan) -> Bool {
  Room.all.all(room => [@front, @back].has(room) == [other.front, other.back].has(room))
}

// At `look`, the owner is shown all the walls, and confirms against those from then on.
type Step = add(Plan) | change(is_last: Bool, plan: Plan) | remove(is_last: Bool) | look | crash
type Steps = List<Step> where it.size <= 20

// `plans` has all that it has been, oldest first.
data PlainWall { id: Text, plans: List<Plan> }

fn PlainWall.plan(self) -> Plan { @plans[@plans.size - 1] }
fn PlainWall.listed(self) -> Wall { Wall { id: @id, details: @plan().details() } }

type Answer = saved | refused | asked

data Model { client: TestClient, walls: List<PlainWall> = [], shown: List<Wall> = [] }

fn Model.answer(self, own: PlainWall, plan: Plan) -> Answer {
  others = @walls.filter(other => other.id != own.id)
  if plan.front == plan.back
      or own.plans.any(was => was.front == plan.back or was.back == plan.front)
      or others.any(other => other.plans.any(was => was.label == plan.label)) {
    return :refused
  }

  if own.plans.last() is some(was) and was.shares_rooms(plan) { return :saved }
  unseen = others.filter(other => {
    not @shown.any(it => it.id == other.id and it.details.name == other.listed().details.name)
  })

  if unseen.any(other => other.plan().shares_rooms(plan)) { :asked } else { :saved }
}

fn answer_to(call: fn() fails calls.CallError) -> Answer {
  call() catch e {
    expect e.kind is :invalid
    return if e.code == unconfirmed_wall { :asked } else { :refused }
  }

  :saved
}

fn Model.take_step(edit self, step: Step) {
  match step {
    :add(plan) => {
      var id = ""
      answer = answer_to(() => { id = @client.send(Server.walls.add(plan.details(), @shown)) })
      expect answer == @answer(PlainWall { id: "", plans: [] }, plan)
      if answer is :saved { @walls.push(PlainWall { id, plans: [plan] }) }
    }
    :change(is_last, plan) if not @walls.is_empty() => {
      at = if is_last { @walls.size - 1 } else { 0 }
      change = Edit.of(@walls[at].plan().details(), plan.details())
      answer = answer_to(() => {
        _ = @client.send(Server.walls.change(@walls[at].id, change, @shown))
      })

      expect answer == @answer(@walls[at], plan)
      if answer is :saved { @walls[at].plans.push(plan) }
    }
    :remove(is_last) if not @walls.is_empty() => {
      gone = @walls.remove(if is_last { @walls.size - 1 } else { 0 })
      @client.send(Server.walls.remove(Seen.of(gone.listed())))
    }
    :change(_, _) | :remove(_) => {}
    :look => @shown = @walls.map(wall => wall.listed())
    :crash => {
      kill()
      start([])
    }
  }
}

test "walls are refused and asked about just as in a plain model" (steps: Steps) with scenarios {
  set_time_limit(120s)
  play(() => {
    var model = Model { client: owner() }

    // It starts with a wall that has been renamed.
    first = Plan { label: :north, front: :kitchen, back: :pantry, spelling: :plain }
    for step in [Step.add(first), :change(true, Plan { ..first, label: :south })] {
      model.take_step(step)
    }

    for step in steps {
      model.take_step(step)
      expect model.client.send(Server.walls.list()).sorted_by(wall => wall.id)
        == model.walls.map(wall => wall.listed())
    }
  })
}
