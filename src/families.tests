import test_tabs { css }
import server/scenarios
import ./helpers { add_fence, invited, mark_repaired, patrol, placed, report_break, signed_in }
import ./main { play }

test "each family has its members' patrols and repairs from the past year"
    with scenarios, test_tabs {
  play(() => {
    north = add_fence(signed_in("admin"))
    (ann, bo) = (invited("ann", family: "Sara"), invited("bo", family: "sara "))
    cy = invited("cy", family: "Eira")
    patrol(ann, north, 0, 10, on: 0)
    patrol(ann, north, 0, 2.5, on: -364)
    patrol(ann, north, 0, 20, on: -365)
    patrol(bo, north, 5, 7.5, on: -3)
    patrol(cy, north, 15, 20, on: -3)
    mark_repaired(cy, report_break(ann, north, 3, on: -400), on: -2)
    mark_repaired(cy, report_break(ann, north, 4, on: -400), on: -365)
    _ = report_break(bo, north, 5, on: 0)

    tab = cy.open_tab("/families")
    expect tab.is_visible("Together you've patrolled 20 km in the past year.")
    expect tab.texts(css(".family h2")) == ["Eira", "Sara", "No family given"]
    expect tab.texts(css(".family hgroup p")) == [
      "5 km in 1 patrol · 1 repair",
      "15 km in 3 patrols · 0 repairs",
      "0 km in 0 patrols · 0 repairs",
    ]
    expect placed(tab, ".family:first-child .bar") == "25"
    expect tab.texts(css(".share"))
      == ["25% of the distance", "75% of the distance", "0% of the distance"]
    expect tab.texts(css(".family li small"))[1..3]
      == ["12.5 km in 2 patrols · 0 repairs", "2.5 km in 1 patrol · 0 repairs"]
  })
}
