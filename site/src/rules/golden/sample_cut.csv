Bag,Style,Piece,Hide,Shade,Source,Order,Customer,Cut on
B-0001,Teesta pouch,Side,H-04,Olive,"Kushtia goat, lot 7",1,Gulshan Leather House,2027-01-07
B-0001,Teesta pouch,Side,H-04,Olive,"Kushtia goat, lot 7",1,Gulshan Leather House,2027-01-07
B-0001,Teesta pouch,Wrist loop,H-04,Olive,"Kushtia goat, lot 7",1,Gulshan Leather House,2027-01-07
B-0001,Teesta pouch,Card slip,H-04,Olive,"Kushtia goat, lot 7",1,Gulshan Leather House,2027-01-07
B-0004,Padma tote,Body,H-01,Cognac,"Savar tannery, lot 41",1,Gulshan Leather House,2027-01-08
B-0004,Padma tote,Body,H-01,Cognac,"Savar tannery, lot 41",1,Gulshan Leather House,2027-01-08
B-0004,Padma tote,Base,H-01,Cognac,"Savar tannery, lot 41",1,Gulshan Leather House,2027-01-08
B-0004,Padma tote,Inner pocket,H-01,Cognac,"Savar tannery, lot 41",1,Gulshan Leather House,2027-01-08
B-0004,Padma tote,Handle,H-01,Cognac,"Savar tannery, lot 41",1,Gulshan Leather House,2027-01-08
B-0004,Padma tote,Handle,H-01,Cognac,"Savar tannery, lot 41",1,Gulshan Leather House,2027-01-08
B-0005,Padma tote,Body,H-01,Cognac,"Savar tannery, lot 41",1,Gulshan Leather House,2027-01-08
B-0005,Padma tote,Body,H-02,Cognac,"Savar tannery, lot 41",1,Gulshan Leather House,2027-01-08
B-0005,Padma tote,Handle,H-02,Cognac,"Savar tannery, lot 41",1,Gulshan Leather House,2027-01-08
B-0005,Padma tote,Handle,H-02,Cognac,"Savar tannery, lot 41",1,Gulshan Leather House,2027-01-08
B-0005,Padma tote,Base,H-02,Cognac,"Savar tannery, lot 41",1,Gulshan Leather House,2027-01-08
B-0005,Padma tote,Inner pocket,H-02,Cognac,"Savar tannery, lot 41",1,Gulshan Leather House,2027-01-08
B-0006,Padma tote,Body,H-02,Cognac,"Savar tannery, lot 41",1,Gulshan Leather House,2027-01-08
B-0006,Padma tote,Body,H-02,Cognac,"Savar tannery, lot 41",1,Gulshan Leather House,2027-01-08
B-0006,Padma tote,Handle,H-02,Cognac,"Savar tannery, lot 41",1,Gulshan Leather House,2027-01-08
B-0006,Padma tote,Handle,H-01,Cognac,"Savar tannery, lot 41",1,Gulshan Leather House,2027-01-08
B-0006,Padma tote,Base,H-01,Cognac,"Savar tannery, lot 41",1,Gulshan Leather House,2027-01-08
B-0006,Padma tote,Inner pocket,H-01,Cognac,"Savar tannery, lot 41",1,Gulshan Leather House,2027-01-08
B-0007,Padma tote,Body,H-03,Honey,"Savar tannery, lot 38",1,Gulshan Leather House,2027-01-08
B-0007,Padma tote,Body,H-03,Honey,"Savar tannery, lot 38",1,Gulshan Leather House,2027-01-08
B-0007,Padma tote,Handle,H-03,Honey,"Savar tannery, lot 38",1,Gulshan Leather House,2027-01-08
B-0007,Padma tote,Handle,H-03,Honey,"Savar tannery, lot 38",1,Gulshan Leather House,2027-01-08
B-0007,Padma tote,Base,H-03,Honey,"Savar tannery, lot 38",1,Gulshan Leather House,2027-01-08
B-0007,Padma tote,Inner pocket,H-03,Honey,"Savar tannery, lot 38",1,Gulshan Leather House,2027-01-08
B-0008,Meghna satchel,Flap,H-01,Cognac,"Savar tannery, lot 41",1,Gulshan Leather House,2027-01-08
B-0008,Meghna satchel,Strap,H-02,Cognac,"Savar tannery, lot 41",1,Gulshan Leather House,2027-01-08
B-0008,Meghna satchel,Gusset,H-02,Cognac,"Savar tannery, lot 41",1,Gulshan Leather House,2027-01-08
B-0008,Meghna satchel,Panel,H-01,Cognac,"Savar tannery, lot 41",1,Gulshan Leather House,2027-01-08
B-0008,Meghna satchel,Panel,H-01,Cognac,"Savar tannery, lot 41",1,Gulshan Leather House,2027-01-08
B-0008,Meghna satchel,Divider,H-02,Cognac,"Savar tannery, lot 41",1,Gulshan Leather House,2027-01-08
B-0009,Meghna satchel,Flap,H-02,Cognac,"Savar tannery, lot 41",1,Gulshan Leather House,2027-01-08
B-0009,Meghna satchel,Strap,H-02,Cognac,"Savar tannery, lot 41",1,Gulshan Leather House,2027-01-08
B-0009,Meghna satchel,Gusset,H-02,Cognac,"Savar tannery, lot 41",1,Gulshan Leather House,2027-01-08
B-0009,Meghna satchel,Panel,H-01,Cognac,"Savar tannery, lot 41",1,Gulshan Leather House,2027-01-08
B-0009,Meghna satchel,Panel,H-02,Cognac,"Savar tannery, lot 41",1,Gulshan Leather House,2027-01-08
B-0009,Meghna satchel,Divider,H-03,Honey,"Savar tannery, lot 38",1,Gulshan Leather House,2027-01-08
B-0010,Meghna satchel,Flap,H-03,Honey,"Savar tannery, lot 38",1,Gulshan Leather House,2027-01-08
B-0010,Meghna satchel,Strap,H-03,Honey,"Savar tannery, lot 38",1,Gulshan Leather House,2027-01-08
B-0010,Meghna satchel,Gusset,H-03,Honey,"Savar tannery, lot 38",1,Gulshan Leather House,2027-01-08
B-0010,Meghna satchel,Panel,H-03,Honey,"Savar tannery, lot 38",1,Gulshan Leather House,2027-01-08
B-0010,Meghna satchel,Panel,H-03,Honey,"Savar tannery, lot 38",1,Gulshan Leather House,2027-01-08
B-0010,Meghna satchel,Divider,H-03,Honey,"Savar tannery, lot 38",1,Gulshan Leather House,2027-01-08
B-0011,Teesta pouch,Wrist loop,H-02,Cognac,"Savar tannery, lot 41",1,Gulshan Leather House,2027-01-08
B-0011,Teesta pouch,Side,H-01,Cognac,"Savar tannery, lot 41",1,Gulshan Leather House,2027-01-08
B-0011,Teesta pouch,Side,H-01,Cognac,"Savar tannery, lot 41",1,Gulshan Leather House,2027-01-08
B-0011,Teesta pouch,Card slip,H-03,Honey,"Savar tannery, lot 38",1,Gulshan Leather House,2027-01-08
B-0012,Teesta pouch,Wrist loop,H-02,Cognac,"Savar tannery, lot 41",1,Gulshan Leather House,2027-01-08
B-0012,Teesta pouch,Side,H-02,Cognac,"Savar tannery, lot 41",1,Gulshan Leather House,2027-01-08
B-0012,Teesta pouch,Side,H-02,Cognac,"Savar tannery, lot 41",1,Gulshan Leather House,2027-01-08
B-0012,Teesta pouch,Card slip,H-02,Cognac,"Savar tannery, lot 41",1,Gulshan Leather House,2027-01-08
