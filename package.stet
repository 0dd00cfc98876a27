stet 56 sha384:658c0ceddce032c2ec93ad0d6c2df790ca35b82e3f3ce2910de0543e517042ed50e513aa28f6096ac7d51be6bb79e9c1

// The sites that the page may load from or send to. It checks each address against this as it runs (stet doc NEEDS, Pages).
limits site
  may connect to self
  // A Sight covers the whole delta, and it's the view's camera that limits it to what's near.
  only site/src/lookout/ may use site/src/rules/sight.Sight.new
  // Other code could learn any depth for nothing, by acting on a copy of the voyage.
  only site/src/game, site/src/rules/ may use site/src/rules/voyage.Voyage.perform
  only site/src/game may use site/src/rules/helm.Helm.steer, site/src/rules/helm.Helm.sail, site/src/rules/journal.Journal.replay
  only site/src/rules/ may use site/src/rules/finishing.finish
  // This moves a point onto the paper, which would make the line land where it wasn't thrown.
  only site/src/chart_view, site/src/lookout/camera, site/src/paint/region, site/src/rules/terrain may use site/src/rules/grid.Cell.nearest
  // Every change to a saved chart goes through the backlog, and is saved in one place.
  only site/src/rules/ may use site/src/rules/shelf.Shelf.put, site/src/rules/shelf.Shelf.tear_up
  only site/src/saving may use site/src/store.write
  // The sheet letters the figures last, and a mark that was drawn after it could hide one.
  only site/src/paper/sheet may use site/src/paper/marks.stet

ui site/
