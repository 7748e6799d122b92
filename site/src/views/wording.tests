import ../rules/samples { volume }

expect [0, 1, 2].map(wait) == ["Available now", "Likely tomorrow", "About 2 days"]
expect format(volume("1", "a", language: :polish).edition) == "Polish paperback"
expect format_and_year(volume("1", "a").edition) == "Paperback, 2000"

test "a volume's whereabouts give its due date and its queue" {
  expect whereabouts(volume("1", "a")) == "On the shelf"
  expect whereabouts(volume("1", "a", reservations: 1)) == "Reserved, 1 reader ahead"
  expect whereabouts(volume("1", "a", due_in: 0)) == "Due today"
  expect whereabouts(volume("1", "a", due_in: -6)) == "6 days overdue"
  expect whereabouts(volume("1", "a", due_in: 1, reservations: 2))
    == "Due in 1 day, 2 readers ahead"
}
