fn project(take needs: List<Size> = []) -> Node { Node { kind: :project, needs } }
fn automation(take needs: List<Size> = []) -> Node { Node { kind: :automation, needs } }

expect choose([], Limits {}, []).is_empty()

test "a node brings what it needs, ahead of nodes that rank higher than those" {
  nodes = [project(), project(), automation([1])]
  expect choose(nodes, Limits { projects: 1, automations: 1 }, [2, 0, 1]) == [false, true, true]
}

test "a node that doesn't fit takes no room for what it needs" {
  nodes = [project(), project(), project(), automation([1, 2])]
  expect choose(nodes, Limits { projects: 1, automations: 1 }, [3, 0, 1, 2])
    == [true, false, false, false]
}

test "a cycle is active or paused as a whole" {
  nodes = [project([1]), project([0]), project([2])]
  expect choose(nodes, Limits { projects: 1 }, [0, 1, 2]) == [false, false, true]
  expect choose(nodes, Limits { projects: 2 }, [0, 1, 2]) == [true, true, false]
  expect choose(nodes, Limits { projects: none }, [0, 1, 2]) == [true, true, true]
}

test "a need that's shared is counted once" {
  nodes = [project(), automation([0]), automation([0, 1])]
  expect choose(nodes, Limits { projects: 1, automations: 2 }, [2, 1, 0]) == [true, true, true]
}
