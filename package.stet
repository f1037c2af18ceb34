stet 55 sha384:26ddffcae810c9e652173bd82c143449b901fbec22662ef3d37be99e9c436ea6b13803723d2f2c6d0cbd96cded67af8a

// All that this program may access. If its code needs more, stet check says what to add.
limits src/main.stet
  // The config is the plan, whose input-file lines name the other files.
  may read $--plan, config
  may edit $--journal
  // The user names the simulator and all of its arguments on the command line.
  may run anything
  only src/simulator may use exec.any_program
  // So a run can't count without being saved.
  only src/journal may use src/study.Study.record
