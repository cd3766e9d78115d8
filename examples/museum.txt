gala (demonstration, rank 1): granted
  given: Thomas 1850 without its papers, 2027-02-06 (1 day), 200 turns a day

spring show (exhibition, rank 2): shortened
  asked: Thomas 1850, 2027-03-01/2027-04-30 (61 days), 400 lux-hours a day, 320 km each way
  given: Thomas 1850, 2027-03-01/2027-03-30 (30 days), 400 lux-hours a day, 320 km each way
  limit: manual of Thomas 1850 allows 12000 lux-hours in the 365 days to 2027-03-31, and other outings use 0

school visit (demonstration, rank 3): substituted
  asked: Thomas 1850 without its papers, 2027-06-10 (1 day), 80 turns a day
  given: Thomas replica without its papers, 2027-06-10 (1 day), 80 turns a day
  limit: carry lever of Thomas 1850 allows 500 turns in the 365 days to 2027-06-10, and other outings use 500

carry study (research, rank 4): substituted
  asked: Thomas 1850 without its papers, 2027-07-05/2027-07-09 (5 days), 40 turns a day, 90 handling minutes a day
  given: Thomas 1865 without its papers, 2027-07-05/2027-07-09 (5 days), 40 turns a day, 90 handling minutes a day
  limit: carry lever of Thomas 1850 allows 500 turns in the 365 days to 2027-07-05, and other outings use 500

film (demonstration, rank 5): refused
  asked: Thomas 1850 without its papers, 2027-04-05 (1 day)
  limit: carry lever of Thomas 1850 is out on 2027-03-01/2027-03-30, and rests 14 days between outings
