stet 56 sha384:658c0ceddce032c2ec93ad0d6c2df790ca35b82e3f3ce2910de0543e517042ed50e513aa28f6096ac7d51be6bb79e9c1

// The sites that the page may load from or send to. It checks each address against this as it runs (stet doc NEEDS, Pages).
limits site
  may connect to self

  // The claims in app.stet are about progress.stet's functions, so no change may go round those.
  only site/src/progress may use site/src/saving.change
  only site/src/saving may use site/src/slots.save_papers

  // Any other change to a diary goes through `Notebook.write` or `Notebook.forget`.
  only site/src/draft may use site/src/notebook.Notebook.add_late_solves
  only site/src/draft may use site/src/notebook.Notebook.take_late_diary
  only site/src/draft may use site/src/notebook.Notebook.merge_late_diary

ui site/
