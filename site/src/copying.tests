// These tests read the copied finding.
import test_tabs { open_tab }

with test_tabs

test "the copied finding points out the reversal, and names the reference" {
  tab = open_tab("/")
  tab.click("Copy finding")
  expect tab.copied() == """
    The order reverses. Seacliff has 30.0 more admissions per 1,000 people than Millbrook. Give both the same age mix, and Seacliff has 27.9 fewer.
    Seacliff, per 1,000 people: raw 155.3, age-adjusted 128.9.
    Millbrook, per 1,000 people: raw 125.3, age-adjusted 156.8.
    Reference: Average of the two age mixes.
    The age part (+57.9) and the rate part (−27.9) add up exactly to the raw gap (+30.0).
    Chance could move the rate part by about ±2.05 (95%), so it’s unlikely to be only noise.
    """
}

test "the copied finding has the warning about another reference" {
  tab = open_tab("/")
  tab.type("Seacliff admissions, 15–44", "8320")
  tab.click("Copy finding")
  expect tab.copied()?.ends_with("The order reverses with: Seacliff’s population.") == true
}
