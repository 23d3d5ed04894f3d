// Why falling in proportion to her pen adds nothing to her own loss.
part of losses

proof fn scaling_keeps_bound(
  curve: Int,
  milk: Int,
  loss: Int,
  level: Int,
  new_milk: Int,
  new_level: Int,
) {
  require 0 < new_level <= level and loss >= 0 and new_milk * level >= milk * new_level
  require curve * level <= (milk + loss) * 10_000
  claim curve * new_level <= (new_milk + loss) * 10_000

  prove curve * level * new_level <= (milk + loss) * 10_000 * new_level
}
