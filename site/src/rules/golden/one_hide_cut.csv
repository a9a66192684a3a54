Bag,Style,Piece,Hide,Shade,Source,Order,Customer,Cut on,Spoiled on
B-0001,Teesta pouch,Side,H-04,Olive,"Kushtia goat, lot 7",1,Gulshan Leather House,2027-01-07,
B-0001,Teesta pouch,Side,H-04,Olive,"Kushtia goat, lot 7",1,Gulshan Leather House,2027-01-07,
B-0001,Teesta pouch,Wrist loop,H-04,Olive,"Kushtia goat, lot 7",1,Gulshan Leather House,2027-01-07,
B-0001,Teesta pouch,Card slip,H-04,Olive,"Kushtia goat, lot 7",1,Gulshan Leather House,2027-01-07,
B-0002,Padma tote,Body,H-01,Cognac,"Savar tannery, lot 41",1,Gulshan Leather House,2027-03-01,
B-0002,Padma tote,Body,H-01,Cognac,"Savar tannery, lot 41",1,Gulshan Leather House,2027-03-01,
B-0002,Padma tote,Base,H-01,Cognac,"Savar tannery, lot 41",1,Gulshan Leather House,2027-03-01,
B-0002,Padma tote,Inner pocket,H-01,Cognac,"Savar tannery, lot 41",1,Gulshan Leather House,2027-03-01,
B-0002,Padma tote,Handle,H-01,Cognac,"Savar tannery, lot 41",1,Gulshan Leather House,2027-03-01,
B-0002,Padma tote,Handle,H-01,Cognac,"Savar tannery, lot 41",1,Gulshan Leather House,2027-03-01,
B-0003,Padma tote,Body,H-01,Cognac,"Savar tannery, lot 41",1,Gulshan Leather House,2027-03-01,
B-0004,Padma tote,Handle,H-01,Cognac,"Savar tannery, lot 41",1,Gulshan Leather House,2027-03-01,
B-0004,Padma tote,Base,H-01,Cognac,"Savar tannery, lot 41",1,Gulshan Leather House,2027-03-01,
B-0004,Padma tote,Inner pocket,H-01,Cognac,"Savar tannery, lot 41",1,Gulshan Leather House,2027-03-01,
B-0005,Meghna satchel,Flap,H-01,Cognac,"Savar tannery, lot 41",1,Gulshan Leather House,2027-03-01,
B-0005,Meghna satchel,Panel,H-01,Cognac,"Savar tannery, lot 41",1,Gulshan Leather House,2027-03-01,
B-0005,Meghna satchel,Panel,H-01,Cognac,"Savar tannery, lot 41",1,Gulshan Leather House,2027-03-01,
B-0006,Meghna satchel,Panel,H-01,Cognac,"Savar tannery, lot 41",1,Gulshan Leather House,2027-03-01,
B-0007,Teesta pouch,Side,H-01,Cognac,"Savar tannery, lot 41",1,Gulshan Leather House,2027-03-01,
B-0007,Teesta pouch,Side,H-01,Cognac,"Savar tannery, lot 41",1,Gulshan Leather House,2027-03-01,
