import ./home { Home }

view Page() { <Home/> }
