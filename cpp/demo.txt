Round 1
  coach marks the start of the left dot
  pupil's long sweep is out of turn
  coach outlines the left dot
  pupil's left dot is correct
  coach marks the start of the right dot
  pupil's right dot is backwards
  coach outlines the right dot
  pupil's right dot is backwards
  coach demonstrates the right dot
  pupil's right dot is correct
  coach marks the start of the long sweep
  pupil's long sweep is correct
  coach marks the start of the last sweep
  pupil's last sweep is the wrong shape
  coach outlines the last sweep
  pupil's last sweep is the wrong shape
  coach demonstrates the last sweep
  pupil's last sweep is the wrong shape
  coach demonstrates the last sweep
  pupil's last sweep is the wrong shape
  coach demonstrates the last sweep
  pupil's last sweep is the wrong shape
  coach fills in the last sweep
  coach: finished
  3 of 4 strokes credited
Round 2, in the other order
  coach marks the start of the left dot
  pupil's left dot is correct
  coach outlines the right dot
  pupil's long sweep is correct
  coach outlines the right dot
  pupil's right dot is correct
  coach demonstrates the last sweep
  pupil's last sweep is correct
  coach: finished
  4 of 4 strokes credited
Round 3
  coach waits
  pupil's left dot is correct
  coach marks the start of the right dot
  pupil's right dot is correct
  coach waits
  pupil's long sweep is correct
  coach outlines the last sweep
  pupil's last sweep is correct
  coach: finished
  4 of 4 strokes credited
