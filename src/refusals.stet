// What a caller is told when a change to their resources or favorites is refused.
import error
import ./inventory { Refusal, max_dependencies, max_resources }

pub fn error_for(refusal: Refusal) -> error.Error {
  match refusal {
    :unknown_resource(id) => error.with_sentence(
      error.new(422, code: "unknown_resource"),
      `There's no resource {id}.`,
      [("id", id)],
    )
    :repeated_resource(id) => error.with_sentence(
      error.new(422, code: "repeated_resource"),
      `{id} is listed twice.`,
      [("id", id)],
    )
    :kind_changed(id) => error.with_sentence(
      error.conflict(code: "kind_changed"),
      `{id} is registered as another kind.`,
      [("id", id)],
    )
    :still_needed(id) => error.with_sentence(
      error.conflict(code: "still_needed"),
      `{id} still depends on it.`,
      [("id", id)],
    )
    :over_quota => error.conflict(
      "A customer may have {max_resources} resources and {max_dependencies} dependencies.",
      code: "over_quota",
    )
  }
}
