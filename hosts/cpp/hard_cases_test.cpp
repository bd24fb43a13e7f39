// Draws the films that are hardest to divide, and counts how many come out right.
#include "hard_cases/cards.hpp"
#include "hard_cases/fades.hpp"
#include "hard_cases/flashes.hpp"
#include "hard_cases/landscapes.hpp"
#include "hard_cases/representatives.hpp"
#include "hard_cases/whips.hpp"

int main(int argc, char **argv) {
  using namespace hard_cases;
  std::vector<Case> cases;
  for (const auto &group : {cards, fades, flashes, landscapes, representatives, whips}) {
    cases.insert(cases.end(), group.begin(), group.end());
  }
  return run(cases, 15, argc, argv);
}
