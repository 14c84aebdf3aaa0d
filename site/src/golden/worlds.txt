First Light | 2 x 4 x 10, leap 7 | sun 44, moon 39/4, market 6 | lanterns on 1/4: full_moon
Two Rivers | 3 x 4 x 10, leap 9 | sun 48, moon 41/4, market 5 | boats on 1/8: full_moon | wool on 3/2: market
The Slow Sun | 3 x 4 x 11, leap 6 | sun 48, moon 49/4, market 5 | stars on 1/2: new_moon | harvest on 2/2: autumn | hearth on 3/6: winter
The Salt Marsh | 3 x 5 x 11, leap 10 | sun 60, moon 45/4, market 6 | sowing on 0/8: spring | fish on 2/2: market | vigil on 4/2: new_moon winter
The Young Queen | 4 x 4 x 12, leap 7 | sun 53, moon 54/4, market 5 | jars on 1/4: summer market | crowning on 2/3 in year 3: full_moon autumn market | drums on 3/8: first_quarter
The High Pastures | 4 x 5 x 12, leap 8 | sun 63, moon 45/4, market 5 | sowing on 0/10: spring | doves on 1/9: last_quarter | wool on 3/2: autumn market | hearth on 4/4: winter
The Amber Valley | 4 x 5 x 10, leap 10 | sun 57, moon 45/4, market 4 | fish on 0/1: market | crowning on 2/6 in year 2: full_moon market | harvest on 4/2: autumn
The Silent Delta | 4 x 5 x 11, leap 10 | sun 59, moon 42/4, market 6 | crowning on 2/9 in year 2: last_quarter market | harvest on 3/4: autumn | jars on 4/6: market
The Reedy Steppe | 3 x 4 x 10, leap 9 | sun 47, moon 47/4, market 6 | jars on 0/1: market | crowning on 1/1 in year 2: last_quarter market
The Copper Isles | 3 x 5 x 11, leap 6 | sun 60, moon 43/4, market 4 | crowning on 0/4 in year 2: first_quarter market | high_sun on 1/6: summer | jars on 2/7: market | drums on 3/6: first_quarter
The Drowned Terraces | 3 x 4 x 10, leap 8 | sun 43, moon 38/4, market 7 | crowning on 0/3 in year 1: first_quarter market | high_sun on 1/4: summer | lanterns on 2/2: full_moon | jars on 3/6: market
The Windy Oasis | 4 x 4 x 12, leap 10 | sun 52, moon 47/4, market 7 | fish on 0/8: market | crowning on 1/3 in year 3: full_moon market | doves on 2/7: last_quarter | hearth on 3/5: winter
The Lapis Coast | 4 x 4 x 12, leap 6 | sun 54, moon 49/4, market 6 | crowning on 0/10 in year 3: first_quarter market | boats on 1/9: full_moon | harvest on 2/5: autumn | wool on 3/8: market
The Amber Hills | 4 x 5 x 11, leap 10 | sun 59, moon 49/4, market 7 | crowning on 1/8 in year 3: full_moon market | fish on 3/8: market
The Silent Valley | 3 x 5 x 11, leap 6 | sun 60, moon 43/4, market 7 | stars on 2/6: new_moon | wool on 4/9: market
The Reedy Delta | 4 x 5 x 10, leap 6 | sun 57, moon 47/4, market 5 | crowning on 2/1 in year 1: new_moon market | jars on 3/3: market | harvest on 4/1: autumn
The Copper Steppe | 4 x 5 x 12, leap 10 | sun 66, moon 55/4, market 7 | high_sun on 2/8: summer | crowning on 3/2 in year 2: first_quarter market | jars on 4/1: market
The Drowned Isles | 3 x 5 x 12, leap 10 | sun 65, moon 51/4, market 6 | crowning on 0/5 in year 1: last_quarter market | fish on 3/3: market | harvest on 4/1: autumn
The Windy Terraces | 3 x 5 x 11, leap 7 | sun 61, moon 46/4, market 7 | crowning on 0/9 in year 2: new_moon market | lanterns on 1/6: full_moon | wool on 2/4: market | harvest on 4/1: autumn
The Lapis Oasis | 4 x 5 x 10, leap 7 | sun 54, moon 39/4, market 6 | high_sun on 1/6: summer | fish on 2/5: market | doves on 3/8: last_quarter | crowning on 4/2 in year 2: new_moon market
The Amber Coast | 4 x 4 x 12, leap 7 | sun 54, moon 47/4, market 5 | sowing on 0/2: spring | crowning on 1/4 in year 2: full_moon market | wool on 2/8: market | stars on 3/2: new_moon
The Silent Hills | 3 x 5 x 10, leap 6 | sun 53, moon 37/4, market 6 | crowning on 0/5 in year 1: full_moon market | doves on 2/4: last_quarter | fish on 3/5: market | hearth on 4/2: winter
The Reedy Valley | 3 x 4 x 11, leap 7 | sun 47, moon 51/4, market 6 | fish on 1/2: market | high_sun on 2/1: summer | boats on 3/9: full_moon
The Copper Delta | 4 x 5 x 12, leap 10 | sun 67, moon 45/4, market 4 | crowning on 2/7 in year 3: first_quarter market | harvest on 3/3: autumn | jars on 4/7: market
The Drowned Steppe | 3 x 5 x 10, leap 6 | sun 54, moon 45/4, market 4 | crowning on 0/3 in year 2: first_quarter market | vigil on 2/1: new_moon | harvest on 3/5: autumn | fish on 4/1: market
The Windy Isles | 3 x 4 x 11, leap 6 | sun 47, moon 47/4, market 4 | fish on 1/1: market | harvest on 2/4: autumn | crowning on 3/4 in year 1: first_quarter market
The Lapis Terraces | 3 x 4 x 12, leap 9 | sun 55, moon 45/4, market 6 | fish on 0/7: market | high_sun on 1/3: summer | crowning on 2/2 in year 1: new_moon market | boats on 3/4: full_moon
The Amber Oasis | 3 x 4 x 11, leap 7 | sun 50, moon 42/4, market 6 | fish on 1/7: market | drums on 2/2: first_quarter | hearth on 3/9: winter
The Silent Coast | 4 x 5 x 10, leap 9 | sun 56, moon 42/4, market 5 | crowning on 0/1 in year 2: full_moon market | fish on 1/8: market | harvest on 3/8: autumn
The Reedy Hills | 3 x 4 x 10, leap 10 | sun 47, moon 38/4, market 7 | sowing on 0/4: spring | vigil on 2/1: new_moon | jars on 3/6: market
The Copper Valley | 3 x 5 x 11, leap 8 | sun 62, moon 46/4, market 6 | sowing on 1/5: spring | crowning on 2/2 in year 2: full_moon market | jars on 3/4: market | boats on 4/8: full_moon
The Drowned Delta | 3 x 5 x 11, leap 6 | sun 58, moon 42/4, market 7 | wool on 1/5: market | lanterns on 2/5: full_moon | crowning on 3/5 in year 1: new_moon market | hearth on 4/5: winter
The Windy Steppe | 3 x 4 x 11, leap 10 | sun 47, moon 51/4, market 6 | wool on 0/1: market | crowning on 1/6 in year 1: last_quarter market | high_sun on 2/2: summer
The Lapis Isles | 3 x 5 x 11, leap 10 | sun 61, moon 45/4, market 7 | sowing on 0/5: spring | stars on 2/5: new_moon | crowning on 3/1 in year 2: last_quarter market | fish on 4/9: market
The Amber Terraces | 4 x 4 x 11, leap 9 | sun 47, moon 42/4, market 4 | sowing on 0/4: spring | drums on 1/3: first_quarter | crowning on 2/7 in year 1: full_moon market | fish on 3/2: market
The Silent Oasis | 4 x 5 x 12, leap 6 | sun 64, moon 51/4, market 6 | sowing on 1/1: spring | wool on 2/9: market | crowning on 4/2 in year 1: new_moon market
The Reedy Coast | 4 x 4 x 11, leap 10 | sun 50, moon 43/4, market 4 | wool on 0/1: market | crowning on 1/7 in year 1: new_moon market | harvest on 2/8: autumn | lanterns on 3/3: full_moon
The Copper Hills | 3 x 4 x 10, leap 9 | sun 44, moon 37/4, market 6 | crowning on 2/4 in year 2: new_moon market | jars on 3/8: market
The Drowned Valley | 3 x 4 x 11, leap 9 | sun 47, moon 45/4, market 6 | doves on 1/9: last_quarter | high_sun on 2/2: summer | fish on 3/1: market
The Windy Delta | 3 x 4 x 10, leap 7 | sun 45, moon 45/4, market 5 | sowing on 0/3: spring | crowning on 1/3 in year 2: first_quarter market | wool on 2/7: market
The Lapis Steppe | 4 x 5 x 10, leap 9 | sun 55, moon 39/4, market 6 | jars on 1/4: market | drums on 2/2: first_quarter | crowning on 4/3 in year 1: first_quarter market
The Amber Isles | 4 x 4 x 11, leap 10 | sun 51, moon 51/4, market 7 | high_sun on 1/5: summer | crowning on 2/8 in year 2: full_moon market
The Silent Terraces | 4 x 5 x 12, leap 6 | sun 63, moon 47/4, market 4 | sowing on 1/2: spring | wool on 2/5: market | crowning on 3/10 in year 3: full_moon market | stars on 4/4: new_moon
The Reedy Oasis | 4 x 5 x 12, leap 7 | sun 64, moon 51/4, market 5 | crowning on 0/5 in year 2: new_moon market | wool on 2/1: market | harvest on 3/5: autumn
The Copper Coast | 3 x 4 x 10, leap 9 | sun 44, moon 46/4, market 7 | sowing on 1/1: spring | jars on 2/1: market | crowning on 3/7 in year 2: new_moon market
The Drowned Hills | 3 x 5 x 11, leap 9 | sun 61, moon 49/4, market 7 | jars on 1/9: market | crowning on 2/4 in year 2: full_moon market | harvest on 4/2: autumn
The Windy Valley | 3 x 4 x 11, leap 8 | sun 50, moon 46/4, market 5 | fish on 1/8: market | crowning on 2/5 in year 2: first_quarter market | drums on 3/8: first_quarter
The Lapis Delta | 4 x 5 x 11, leap 9 | sun 58, moon 41/4, market 7 | high_sun on 1/6: summer | crowning on 2/8 in year 3: full_moon market | fish on 3/5: market
The Amber Steppe | 3 x 5 x 10, leap 10 | sun 56, moon 42/4, market 6 | crowning on 0/3 in year 2: full_moon market | wool on 4/7: market
The Silent Isles | 3 x 4 x 10, leap 10 | sun 47, moon 41/4, market 7 | crowning on 0/8 in year 2: first_quarter market | high_sun on 1/6: summer | stars on 2/3: new_moon | jars on 3/2: market
The Reedy Terraces | 4 x 4 x 12, leap 6 | sun 52, moon 53/4, market 4 | high_sun on 1/3: summer | fish on 2/3: market | crowning on 3/5 in year 2: full_moon market
The Copper Oasis | 3 x 5 x 11, leap 8 | sun 62, moon 45/4, market 7 | high_sun on 1/6: summer | lanterns on 2/9: full_moon | jars on 3/2: market | crowning on 4/7 in year 1: first_quarter market
The Drowned Coast | 4 x 5 x 10, leap 7 | sun 53, moon 39/4, market 4 | drums on 1/5: first_quarter | jars on 2/6: market | hearth on 4/8: winter
The Windy Hills | 4 x 4 x 10, leap 9 | sun 47, moon 41/4, market 6 | sowing on 0/8: spring | crowning on 1/3 in year 2: new_moon market | stars on 2/4: new_moon | fish on 3/1: market
The Lapis Valley | 4 x 4 x 11, leap 6 | sun 49, moon 41/4, market 6 | crowning on 0/3 in year 3: full_moon market | high_sun on 1/8: summer
The Amber Delta | 3 x 5 x 11, leap 10 | sun 59, moon 47/4, market 4 | high_sun on 2/4: summer | crowning on 3/4 in year 2: new_moon market | wool on 4/3: market
The Silent Steppe | 4 x 4 x 12, leap 9 | sun 51, moon 53/4, market 4 | crowning on 1/9 in year 1: full_moon market | harvest on 2/10: autumn | wool on 3/4: market
The Reedy Isles | 3 x 4 x 12, leap 8 | sun 54, moon 47/4, market 4 | sowing on 0/8: spring | vigil on 1/1: new_moon | fish on 2/1: market | crowning on 3/3 in year 2: new_moon market
The Copper Terraces | 3 x 5 x 11, leap 8 | sun 62, moon 50/4, market 6 | high_sun on 2/8: summer | drums on 3/7: first_quarter | jars on 4/1: market
The Drowned Oasis | 3 x 4 x 11, leap 6 | sun 48, moon 43/4, market 7 | sowing on 0/3: spring | wool on 2/4: market | stars on 3/6: new_moon
