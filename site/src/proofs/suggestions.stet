// A link helps exactly when its suggestion would have something to say.
part of suggestions

proof fn helping_shows_in_the_outcome(
  built: Diagram,
  short_areas: [AreaId],
  weaknesses: [Weakness],
  link: Link,
) {
  require built.can_try(link)
  require every area: AreaId { short_areas.has(area) == is_short(built, [], area) }
  require every weakness: Weakness { weaknesses.has(weakness) == is_weakness(built, [], weakness) }
  claim would_help(built, link) == (outcome(built, short_areas, weaknesses, link) != (0, 0))

  tried = built.with_trial(link)
  count_range(short_areas, area => not is_short(tried, [], area))
  count_range(weaknesses, it => not is_short(tried, [it.part], it.area))
}
