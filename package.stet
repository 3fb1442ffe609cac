stet 56 sha384:658c0ceddce032c2ec93ad0d6c2df790ca35b82e3f3ce2910de0543e517042ed50e513aa28f6096ac7d51be6bb79e9c1

// The sites that the page may load from or send to. It checks each address against this as it runs (stet doc NEEDS, Pages).
limits site
  may connect to self

  // The guests' view, and the parts that it's drawn with, can't reach the plan or what's saved.
  only site/src/app, site/src/backroom/, site/src/prepare/ may use site/src/tasting.stet
  only site/src/app, site/src/backroom/ may use site/src/backroom/
  only site/src/app, site/src/prepare/ may use site/src/prepare/
  only site/src/tasting may use Storage

ui site/
