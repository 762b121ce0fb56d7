{"name":"Old Mill Hostel, as inherited","plan":{"network":{"zones":[["guests","guest"],["screens","guest"],["file_server","office"],["office_pc","office"],["front_desk","office"],["till","payments"],["terminals","payments"],["cameras","security"],["recorder","security"],["locks","building"],["heating","building"],["printer","own"]],"services":[{"name":"Guest Wi-Fi","needs":[{"from":"guests","to":"internet","protocol":"tcp","port":443},{"from":"guests","to":"internet","protocol":"tcp","port":80},{"from":"guests","to":"internet","protocol":"udp","port":53}]},{"name":"Guest printing","needs":[{"from":"guests","to":"printer","protocol":"tcp","port":631}]},{"name":"Bill on the TV","needs":[{"from":"screens","to":"front_desk","protocol":"tcp","port":8443}]},{"name":"Office printing","needs":[{"from":"office_pc","to":"printer","protocol":"tcp","port":631},{"from":"front_desk","to":"printer","protocol":"tcp","port":631}]},{"name":"Scan to the office","needs":[{"from":"printer","to":"file_server","protocol":"tcp","port":445}]},{"name":"Nightly backup","needs":[{"from":"office_pc","to":"file_server","protocol":"tcp","port":445},{"from":"file_server","to":"cloud_office","protocol":"tcp","port":443}]},{"name":"Charge from the front desk","needs":[{"from":"front_desk","to":"terminals","protocol":"tcp","port":8443},{"from":"terminals","to":"card_processor","protocol":"tcp","port":443}]},{"name":"Camera recording","needs":[{"from":"cameras","to":"recorder","protocol":"tcp","port":554}]},{"name":"Camera vendor login","needs":[{"from":"camera_vendor","to":"recorder","protocol":"tcp","port":443},{"from":"camera_vendor","to":"recorder","protocol":"tcp","port":22}]},{"name":"Footage archive","needs":[{"from":"recorder","to":"file_server","protocol":"tcp","port":445}]},{"name":"Key cards","needs":[{"from":"front_desk","to":"locks","protocol":"tcp","port":4001}]},{"name":"Heating engineer login","needs":[{"from":"heating_engineer","to":"heating","protocol":"tcp","port":443}]}]},"separations":[{"from":"internet","to":"cameras"},{"from":"guests","to":"terminals"},{"from":"heating_engineer","to":"locks"}]}}
